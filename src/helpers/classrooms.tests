// Classes for a scene. Most scenes need only one, which is Eve's and is called Monday.
import server/scenarios { TestClient }
import ../account { UserName }
import ../classes
import ./accounts { joined, rename, signed_in }

// The first class that this editor created. If they have none, this creates Monday.
pub fn class_of(owner: TestClient) -> Text {
  first = owner.send(Server.classes.list()).first_where(it => it.is_mine)
  first?.id else owner.send(Server.classes.create("Monday"))
}

pub fn code_of(owner: TestClient, id: Str) -> Text { owner.send(Server.classes.code(id)) }

pub fn join_class(person: TestClient, owner: TestClient, id: Str) {
  _ = person.send(Server.classes.join(code_of(owner, id)))
}

// Has this person join Eve's first class, which is where `opened` puts her exercises.
pub fn enroll(person: TestClient) -> TestClient {
  eve = signed_in("eve")
  join_class(person, eve, class_of(eve))
  person
}

// A new trainee in that class.
pub fn enrolled(name: Str) -> TestClient { enroll(joined(name)) }

// A trainee in Eve's class whose address is `login`@example.com.
pub fn joined_as(login: Str, name: UserName) -> TestClient {
  person = enrolled(login)
  rename(person, name)
  person
}

pub fn class_names(person: TestClient) -> List<Text> {
  person.send(Server.classes.list()).map(it => it.name)
}

pub const wrong_code = "No class has that code."
