// Each class has one editor, and its own exercises.
import calls { Edit }
import server/backend { Staff, Tx, User }
import ../share/entries { ClassName }
import ./access
import ./account
import ./state { Class, State }

pub data ListedClass { key id: Text, name: Text, editor_name: Text, is_mine: Bool }

export query list(user: User, db: State) -> List<ListedClass> {
  access.classes(db, user.id).map(((id, class)) => ListedClass {
    id,
    name: class.name,
    editor_name: account.name_of(db, class.editor_id),
    is_mine: access.edits_class(class, user.id),
  })
}

// For the class's own screen. This takes any `User`, since a demoted editor still has that.
export query name(user: User, db: State, id: Text) -> ClassName {
  access.own_class(db, user.id, id).name
}

// Returns the new class's id.
export mutation create(_: Staff, edit db: State, edit tx: Tx, name: ClassName) -> Text {
  id = tx.new_id()
  db.classes.insert(id, Class { editor_id: tx.user_id, name })
  id
}

export mutation rename(
  _: Staff,
  edit db: State,
  edit tx: Tx,
  id: Text,
  change: Edit<ClassName>,
) -> ClassName {
  class = access.own_class(db, tx.user_id, id)
  name = change.over(class.name)
  db.classes.put(id, Class { ..class, name })
  name
}
