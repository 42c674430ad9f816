// Each class has one editor, and its own members, code and exercises.
import calls { Edit }
import server/backend { After, Staff, Tx, User }
import server/private_rows { Private }
import ../share/entries { ClassName }
import ./access
import ./account
import ./codes
import ./state { Class, Code, State }

pub data ListedClass { key id: Text, name: Text, editor_name: Text, is_mine: Bool }

export query list(user: User, db: State) -> List<ListedClass> {
  access.classes(db, user.id).map(((id, class)) => ListedClass {
    id,
    name: class.name,
    editor_name: account.name_of(db, class.editor_id),
    is_mine: access.edits_class(class, user.id),
  })
}

// For the class's own screen. This takes any `User`, since a demoted editor still has that.
export query name(user: User, db: State, id: Text) -> ClassName {
  access.own_class(db, user.id, id).name
}

// The page only asks for this when the editor does.
export query code(user: User, db: State, id: Text) -> Text { access.code(db, user.id, id) }

// Returns the new class's id. A transaction can't draw a code, so this does that first.
export mutation create(_: Staff, name: ClassName) -> After<Creation, Text> {
  After(Creation { name, code: codes.draw() })
}

pub data Creation { name: ClassName, code: Text }

pub Creation is backend.Change {
  fn save(self, _: Staff, edit db: State, edit tx: Tx) -> Text {
    id = tx.new_id()
    db.classes.insert(id, Class { editor_id: tx.user_id, name: @name })
    db.codes.insert(id, Private(tx.user_id, @code))
    id
  }
}

export mutation rename(
  _: Staff,
  edit db: State,
  edit tx: Tx,
  id: Text,
  change: Edit<ClassName>,
) -> ClassName {
  class = access.own_class(db, tx.user_id, id)
  name = change.over(class.name)
  db.classes.put(id, Class { ..class, name })
  name
}

export mutation replace_code(_: Staff, id: Text) -> After<Replacement, ()> {
  After(Replacement { id, code: codes.draw() })
}

pub data Replacement { id: Text, code: Text }

pub Replacement is backend.Change {
  fn save(self, _: Staff, edit db: State, edit tx: Tx) {
    _ = access.own_class(db, tx.user_id, @id)
    put_new_code(edit db, @id, Private(tx.user_id, @code))
  }
}

// This replaces the code too, since they know it. Their orders stay.
export mutation remove(_: Staff, id: Text, member_id: Text) -> After<Removal, ()> {
  After(Removal { id, member_id, code: codes.draw() })
}

pub data Removal { id: Text, member_id: Text, code: Text }

pub Removal is backend.Change {
  fn save(self, _: Staff, edit db: State, edit tx: Tx) {
    _ = access.own_class(db, tx.user_id, @id)
    if not access.is_member(db, @member_id, @id) {
      fail calls.not_found("That person isn't in this class.")
    }

    db.memberships.remove((@id, @member_id))
    put_new_code(edit db, @id, Private(tx.user_id, @code))
  }
}

fn put_new_code(edit db: State, id: Text, code: Code) {
  if db.codes.get(id) == code { panic("the same code isn't drawn twice") }
  db.codes.put(id, code)
}

// Returns the class's name.
export mutation join(edit db: State, edit tx: Tx, code: Text) -> Text {
  entered = codes.as_saved(code)
  (id, stored) = db.codes.find(it => it.code, entered)
    else fail calls.invalid("No class has that code.", field: "code")
  class = db.classes.get(id) else panic("a code is a class's")
  if not access.edits_class(class, tx.user_id) and not access.is_member(db, tx.user_id, id) {
    db.memberships.insert((id, tx.user_id), Private(stored.owner, entered))
  }

  class.name
}
