// Classes for a scene. Most scenes need only one, which is Eve's and is called Monday.
import calls { Edit, Seen }
import server/scenarios { Reply, TestClient }
import ../account { UserName }
import ../classes
import ../desk
import ../exercises
import ../marks
import ../opening
import ../results
import ../versions
import ./accounts { id_of, joined, rename, signed_in }
import ./stories { mill_fire }

// The first class that this editor created. If they have none, this creates Monday.
pub fn class_of(owner: TestClient) -> Text {
  first = owner.send(Server.classes.list()).first_where(it => it.is_mine)
  first?.id else owner.send(Server.classes.create("Monday"))
}

pub fn code_of(owner: TestClient, id: Str) -> Text { owner.send(Server.classes.code(id)) }

pub fn join_class(person: TestClient, owner: TestClient, id: Str) {
  _ = person.send(Server.classes.join(code_of(owner, id)))
}

// Has this person join Eve's first class, which is where `opened` puts her exercises.
pub fn enroll(person: TestClient) -> TestClient {
  eve = signed_in("eve")
  join_class(person, eve, class_of(eve))
  person
}

// A new trainee in that class.
pub fn enrolled(name: Str) -> TestClient { enroll(joined(name)) }

// A trainee in Eve's class whose address is `login`@example.com.
pub fn joined_as(login: Str, name: UserName) -> TestClient {
  person = enrolled(login)
  rename(person, name)
  person
}

pub fn class_names(person: TestClient) -> List<Text> {
  person.send(Server.classes.list()).map(it => it.name)
}

pub const wrong_code = "No class has that code."

// Makes every call that names a class or an exercise. `draft_id` is the caller's, if they can
// write.
pub fn refusals(
  caller: TestClient,
  class_id: Str,
  id: Str,
  draft_id: Str = "",
) -> List<(Int, Text)> {
  replies: List<Reply> = [
    caller.post_call(Server.exercises.get(id)),
    caller.post_call(Server.results.get(id)),
    caller.post_call(Server.versions.mine(id)),
    caller.post_call(Server.versions.arrange(id, [3, 2, 1, 0])),
    caller.post_call(Server.versions.hand_in(id, [3, 2, 1, 0])),
    caller.post_call(Server.versions.hand_in(id, [0])),
    caller.post_call(Server.desk.roll(id)),
    caller.post_call(Server.desk.answers(id)),
    caller.post_call(Server.desk.close(id)),
    caller.post_call(Server.opening.take_back(id)),
    caller.post_call(Server.opening.use_again(id)),
    caller.post_call(Server.opening.open(draft_id, class_id, Seen.of(mill_fire))),
    caller.post_call(Server.marks.get(class_id)),
    caller.post_call(Server.classes.name(class_id)),
    caller.post_call(Server.classes.code(class_id)),
    caller.post_call(Server.classes.code_stamp(class_id)),
    caller.post_call(Server.classes.rename(class_id, Edit.of("Monday", "Mine"))),
    caller.post_call(Server.classes.replace_code(class_id)),
    caller.post_call(Server.classes.remove(class_id, id_of(signed_in("admin"), "ann"))),
  ]

  expect replies.all(it => it.status() is 403 | 404)
  replies.map(it => (it.status(), it.body))
}
