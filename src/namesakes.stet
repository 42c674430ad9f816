// People who have the same name in one list, whom an editor tells apart by email address. Nobody
// else's address is sent, since the screen may be on a projector.
import unicode
import server/backend { User }
import server/members { Members }
import ./access

// Two names are the same if they differ only in capitals, spaces at the ends or repeated spaces.
pub fn name_key(name: Str) -> Text { unicode.name_key(unicode.words(name).join(" ")) }

// The keys that more than one name in a list has.
pub type Namesakes { shared_keys: Set<Text> }

pub fn among(names: [Text]) -> Namesakes {
  claim every key: Text {
    result.shared_keys.has(key) == (names.count(it => name_key(it) == key) > 1)
  }

  var seen = Set<Text>(), shared = Set<Text>()
  for done, name in names {
    invariant every other: Text {
      count = names[..done].count(it => name_key(it) == other)
      seen.has(other) == (count > 0) and shared.has(other) == (count > 1)
    }

    key = name_key(name)
    if seen.has(key) { shared.add(key) } else { seen.add(key) }
  }

  Namesakes { shared_keys: shared }
}

// The address that this reader gets beside one of those names, which is that of account `id`.
pub fn Namesakes.email(self, reader: User, accounts: Members, id: Str, name: Str) -> Text? {
  if @shared_keys.has(name_key(name)) { access.email(reader, accounts, id) } else { none }
}
