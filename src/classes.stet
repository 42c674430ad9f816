// Each class has one editor, and its own members, code and exercises.
import calls { Edit }
import server/backend { After, Staff, Tx, User }
import server/private_rows { Private }
import ../share/entries { ClassName }
import ./access
import ./access_spec
import ./account
import ./codes
import ./state { Class, Code, State, inside }

pub data ListedClass { key id: Text, name: Text, editor_name: Text, is_mine: Bool }

export query list(user: User, db: State) -> List<ListedClass> {
  claim succeeds and result.map(it => it.id) == access.class_ids(db, user.id)

  access.class_ids(db, user.id).map(id => listed(db, user.id, id))
}

fn listed(db: State, user_id: Str, id: Str) -> ListedClass {
  class = db.classes.get(id) else panic("that key was just listed")
  ListedClass {
    id,
    name: class.name,
    editor_name: account.name_of(db, class.editor_id),
    is_mine: access.edits_class(class, user_id),
  }
}

// For the class's own screen. This takes any `User`, since a demoted editor still has that.
export query name(user: User, db: State, id: Text) -> ClassName {
  access.own_class(db, user.id, id).name
}

// The page follows this, to know when the code changes.
export query code_stamp(user: User, db: State, id: Text) -> Text {
  claim succeeds == access_spec.edits_class(db, user.id, id)
  claim if succeeds {
    inside(db.codes.row(id)) is some(saved) and result == codes.stamp(saved)
  }

  codes.stamp(access.code(db, user.id, id))
}

// The page only asks for this when the editor does. It passes the stamp that it had then, since the
// query is run again after every change, and mustn't bring a later code.
export query code(user: User, db: State, id: Text, stamp: Text? = none) -> Text {
  claim succeeds
    == (access_spec.edits_class(db, user.id, id)
      and (stamp is none
        or inside(db.codes.row(id)) is some(saved) and stamp == codes.stamp(saved)))
  claim if succeeds { result == inside(db.codes.row(id)) }

  current = access.code(db, user.id, id)
  if stamp is some(asked_for) and asked_for != codes.stamp(current) {
    fail calls.invalid("That code has been replaced.")
  }

  current
}

// Returns the new class's id. A transaction can't draw a code, so this does that first.
export mutation create(_: Staff, name: ClassName) -> After<Creation, Text> {
  After(Creation { name, code: codes.draw() })
}

pub data Creation { name: ClassName, code: Text }

pub Creation is backend.Change {
  fn save(self, _: Staff, edit db: State, edit tx: Tx) -> Text {
    claim succeeds and db.classes.row(result) == Class { editor_id: old tx.user_id, name: @name }
    claim succeeds and inside(db.codes.row(result)) == @code

    id = tx.new_id()
    db.classes.insert(id, Class { editor_id: tx.user_id, name: @name })
    db.codes.insert(id, Private(tx.user_id, @code))
    id
  }
}

export mutation rename(
  _: Staff,
  edit db: State,
  edit tx: Tx,
  id: Text,
  change: Edit<ClassName>,
) -> ClassName {
  class = access.own_class(db, tx.user_id, id)
  name = change.over(class.name)
  db.classes.put(id, Class { ..class, name })
  name
}

export mutation replace_code(_: Staff, id: Text) -> After<Replacement, ()> {
  After(Replacement { id, code: codes.draw() })
}

pub data Replacement { id: Text, code: Text }

pub Replacement is backend.Change {
  fn save(self, _: Staff, edit db: State, edit tx: Tx) {
    // Its editor can always replace a code, and nothing else changes, so the members stay.
    claim succeeds == access_spec.edits_class(old db, old tx.user_id, @id)
    claim if succeeds { has_new_code(db, old db, @id, @code) }
    claim identical(db, State { ..old db, codes: db.codes })

    _ = access.own_class(db, tx.user_id, @id)
    put_new_code(edit db, @id, Private(tx.user_id, @code))
  }
}

// This replaces the code too, since they know it. Their orders stay.
export mutation remove(_: Staff, id: Text, member_id: Text) -> After<Removal, ()> {
  After(Removal { id, member_id, code: codes.draw() })
}

pub data Removal { id: Text, member_id: Text, code: Text }

pub Removal is backend.Change {
  fn save(self, _: Staff, edit db: State, edit tx: Tx) {
    claim succeeds
      == (access_spec.edits_class(old db, old tx.user_id, @id)
        and old db.memberships.has((@id, @member_id)))

    // Just that person leaves just that class. Its code is replaced, and no order is touched.
    claim if succeeds {
      not db.memberships.has((@id, @member_id))
        and db.memberships.differs_only_at(old db.memberships, (@id, @member_id))
        and has_new_code(db, old db, @id, @code)
    }

    claim identical(db, State { ..old db, codes: db.codes, memberships: db.memberships })

    _ = access.own_class(db, tx.user_id, @id)
    if not access.is_member(db, @member_id, @id) {
      fail calls.not_found("That person isn't in this class.")
    }

    db.memberships.remove((@id, @member_id))
    put_new_code(edit db, @id, Private(tx.user_id, @code))
  }
}

fn put_new_code(edit db: State, id: Text, code: Code) {
  if db.codes.get(id) == code { panic("the same code isn't drawn twice") }
  db.codes.put(id, code)
}

// Returns the class's name.
export mutation join(edit db: State, edit tx: Tx, code: Text) -> Text {
  spec typed = codes.as_saved(code)
  claim succeeds == (any id: Text { inside(old db.codes.row(id)) == typed })

  // The caller joins just the class that has this code, unless they edit it, and nobody leaves one.
  claim every id: Text {
    every user_id: Text {
      db.memberships.has((id, user_id))
        == ((old db).memberships.has((id, user_id))
          or (user_id == old tx.user_id
            and inside(db.codes.row(id)) == typed
            and not access_spec.edits_class(db, user_id, id)))
    }
  }

  claim identical(db, State { ..old db, memberships: db.memberships })

  entered = codes.as_saved(code)
  (id, stored) = db.codes.find(it => it.code, entered)
    else fail calls.invalid("No class has that code.", field: "code")
  class = db.classes.get(id) else panic("a code is a class's")
  if not access.edits_class(class, tx.user_id) and not access.is_member(db, tx.user_id, id) {
    db.memberships.insert((id, tx.user_id), Private(stored.owner, entered))
  }

  class.name
}

spec fn has_new_code(after: State, before: State, id: Text, code: Text) -> Bool {
  inside(after.codes.row(id)) == code
    and after.codes.row(id) != before.codes.row(id)
    and after.codes.differs_only_at(before.codes, id)
}
