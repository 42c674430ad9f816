// Making a new draft from an exercise's story.
import calls { Edit, Seen }
import tasks
import test_tabs { BrowserTab, css }
import server/scenarios { TestClient, kill, start }
import ../share/exercise_draft { ExerciseDraft }
import ./classes
import ./desk
import ./drafts
import ./exercises
import ./main { play }
import ./opening
import ./people
import ./results
import ./roles { Role }
import ./versions
import ./helpers/accounts { editor, id_of, joined, signed_in }
import ./helpers/classrooms { class_of, enroll, enrolled, join_class }
import ./helpers/lessons { hand_in_as, opened }
import ./helpers/old_data { upgrade_from }
import ./helpers/screens { class_tab, letters_on, move_up, rows_on }
import ./helpers/stories { ignoring_order, largest_story, rated, roads_first, two_essentials }

with scenarios, test_tabs

// Ann and Bo are in Monday, and Cy is in Thursday. `id` is open in Monday, and Bo has handed in.
data Week { eve: TestClient, ann: TestClient, cy: TestClient, thursday: Text, id: Text }

fn story_open() -> Week {
  (eve, ann, bo, cy) = (editor("eve"), enrolled("ann"), enrolled("bo"), joined("cy"))
  thursday = eve.send(Server.classes.create("Thursday"))
  join_class(cy, eve, thursday)
  id = opened(eve, two_essentials)
  hand_in_as(bo, id, roads_first)
  Week { eve, ann, cy, thursday, id }
}

// The story, with its paragraphs in the order of this exercise's letters. Their texts have to
// differ.
fn as_lettered(story: ExerciseDraft, reader: TestClient, id: Str) -> ExerciseDraft {
  passages = reader.send(Server.exercises.get(id)).passages
  paragraphs = List.filled_by(passages.size, place => {
    var paragraph = story.paragraphs.first_where(it => it.text == passages[place].text)
      else panic("that isn't in the story")
    paragraph.id = place
    paragraph
  })

  ExerciseDraft { ..story, paragraphs }
}

fn drafts_of(author: TestClient) -> List<ExerciseDraft> {
  author.send(Server.drafts.list()).map(it => author.send(Server.drafts.get(it.id)))
}

const button = "Use this story again"

// Opens the draft that's on the screen in Thursday, and returns the exercise's id.
fn open_on_thursday(tab: BrowserTab) -> Text {
  tab.type("Class", "Thursday")
  for step in ["Open to the class", "Open it"] { tab.click(step) }
  tab.address().strip_prefix("/exercises/") else panic("it wasn't opened")
}

fn authors(reader: TestClient, id: Str) -> List<Text> {
  class_tab(reader, id).texts(css(".row-link"))
}

fn marks_in(eve: TestClient, class_id: Str) -> List<Text> {
  rows_on(eve.open_tab("/classes/{class_id}"))
}

test "an editor teaches a closed story to a second class, and each keeps its own versions" {
  set_time_limit(2m)
  play(() => {
    Week { eve, cy, thursday, id, .. } = story_open()
    eve.send(Server.desk.close(id))
    tab = eve.open_tab("/exercises/{id}")
    expect not tab.is_visible("The draft shows the answers.")
    tab.click(button)
    expect tab.address() == "/drafts/{eve.send(Server.drafts.list())[0].id}"
    expect drafts_of(eve) == [as_lettered(two_essentials, eve, id)]
    expect tab.texts(css(".cuts h3")) == ["Short: 6 words", "Medium: 9 words", "Long: 12 words"]
    expect tab.value("Class") == "" and tab.is_disabled("Open to the class")

    again = open_on_thursday(tab)
    expect tab.is_visible("0 of 1 handed in")
    hand_in_as(cy, again, "Two Residents Ducks Roads")
    eve.send(Server.desk.close(again))
    expect authors(eve, again) == ["cy"] and marks_in(eve, thursday) == ["cy 25 25 of 28"]
    expect authors(eve, id) == ["bo"]
    expect marks_in(eve, class_of(eve)) == ["ann – –", "bo 20 20 of 28"]
  })
}

test "an editor prepares the next lesson, with other limits, while a class is still at work" {
  set_time_limit(2m)
  play(() => {
    Week { eve, ann, cy, thursday, id } = story_open()
    move_up(ann.open_tab("/exercises/{id}"), "C")
    tab = eve.open_tab("/exercises/{id}")
    expect tab.is_visible("The draft shows the answers.")
    tab.click(button)
    monday = eve.open_tab("/exercises/{id}")
    expect monday.is_visible("1 of 2 handed in")
    expect letters_on(ann.open_tab("/exercises/{id}")) == "ACBD"

    tab.click("Edit")
    for (field, limit) in [("Short limit", "3"), ("Medium limit", "7"), ("Long limit", "16")] {
      tab.type(field, limit)
    }

    tab.click("Save and preview")
    for step in ["Close and reveal", "Close it"] { monday.click(step) }
    again = open_on_thursday(tab)
    hand_in_as(cy, again, roads_first)
    eve.send(Server.desk.close(again))
    expect marks_in(eve, class_of(eve)) == ["ann – –", "bo 20 20 of 28"]
    expect marks_in(eve, thursday) == ["cy 25 25 of 19"]
  })
}

// The screen is opened first, so it has to follow the change of role and the close.
test "the button is shown exactly when the server would make the draft" {
  set_time_limit(2m)
  (is_own, role, is_closed) = (each(false, true), each(Role.all), each(false, true))
  play(() => {
    (eve, ed, admin) = (editor("eve"), enroll(editor("ed")), signed_in("admin"))
    id = opened(eve, two_essentials)
    reader = if is_own { copy eve } else { ed }
    tab = reader.open_tab("/exercises/{id}")
    if is_closed { eve.send(Server.desk.close(id)) }
    admin.send(Server.people.set_role(id_of(admin, if is_own { "eve" } else { "ed" }), role))
    test_tabs.wait(5s)

    is_allowed = role is not :trainee and (is_own or is_closed)
    expect tab.is_visible("Mill fire") and tab.is_visible(button) == is_allowed
    expect reader.post_call(Server.opening.use_again(id)).status()
      == (if is_allowed { 200 } else { 403 })
  })
}

test "each press makes one draft, even if the reply is lost" {
  set_time_limit(2m)
  play(() => {
    eve = editor("eve")
    tab = eve.open_tab("/exercises/{opened(eve, two_essentials)}")
    tab.set_network(each(:lost_request(1), :lost_reply(1), :repeat(5s)))
    tab.click(button)
    test_tabs.wait(45s)
    [only] = eve.send(Server.drafts.list()) else panic("there should be one draft")
    expect tab.address() == "/drafts/{only.id}"

    tab.set_network(:ok)
    tab.back()
    tab.click(button)
    expect drafts_of(eve).size == 2
  })
}

test "a colleague borrows a closed story, and keeps the draft when they're removed" {
  play(() => {
    Week { eve, id, .. } = story_open()
    eve.send(Server.desk.close(id))
    ed = enroll(editor("ed"))
    draft_id = ed.send(Server.opening.use_again(id))
    expect drafts_of(ed) == [as_lettered(two_essentials, eve, id)] and drafts_of(eve).is_empty()
    expect eve.send(Server.drafts.get(draft_id)) fails e and e.kind is :not_found

    eve.send(Server.classes.remove(class_of(eve), id_of(eve, "ed")))
    kill()
    start([])
    expect ed.send(Server.opening.use_again(id)) fails e and e.kind is :not_found
    expect drafts_of(ed) == [as_lettered(two_essentials, eve, id)]
  })
}

test "while an exercise is open, only its editor can use its story again" {
  play(() => {
    Week { eve, id, .. } = story_open()
    for colleague in [enroll(editor("ed")), enroll(signed_in("admin"))] {
      expect colleague.send(Server.opening.use_again(id)) fails e
        and e.kind is :forbidden
        and e.message == "This story's answers are hidden until its editor closes the exercise."
      expect drafts_of(colleague).is_empty()
    }

    _ = eve.send(Server.opening.use_again(id))
    expect drafts_of(eve) == [as_lettered(two_essentials, eve, id)]
  })
}

test "a trainee, an outsider and a demoted editor are refused, and get no draft" {
  play(() => {
    Week { eve, ann, id, .. } = story_open()
    eve.send(Server.desk.close(id))
    admin = signed_in("admin")
    expect not ann.open_tab("/exercises/{id}").is_visible(button)
    expect ann.send(Server.opening.use_again(id)) fails e and e.kind is :forbidden

    (real, made_up) = (Server.opening.use_again(id), Server.opening.use_again("0".repeat(32)))
    (refusal, control) = (admin.post_call(real), admin.post_call(made_up))
    expect refusal.status() == 404 and control.status() == 404 and refusal.body == control.body

    admin.send(Server.people.set_role(id_of(admin, "eve"), :trainee))
    expect eve.send(Server.opening.use_again(id)) fails e and e.kind is :forbidden
    for name in ["eve", "ann"] {
      admin.send(Server.people.set_role(id_of(admin, name), :editor))
    }

    for person in [eve, ann, admin] { expect drafts_of(person).is_empty() }
  })
}

test "the largest story is used twice, and paragraphs with the same text keep their own ratings" {
  play(() => {
    var largest = largest_story()
    largest.paragraphs[3] = rated(3, "é".repeat(1_000), :filler, note: "first")
    largest.paragraphs[20] = rated(20, "é".repeat(1_000), :major, note: "second")
    eve = editor("eve")
    id = opened(eve, largest)
    eve.send(Server.desk.close(id))
    revealed = eve.send(Server.results.get(id)) else panic("it's closed")
    (first, _) = (eve.send(Server.opening.use_again(id)), eve.send(Server.opening.use_again(id)))

    [draft, other] = drafts_of(eve) else panic("there should be two drafts")
    expect draft == other and ignoring_order(draft) == ignoring_order(largest)
    expect draft.paragraphs.map(it => (Text(it.text), it.importance, Text(it.note)))
      == revealed.answers.paragraphs.map(it => (it.text, some(it.importance), it.note))

    eve.send(Server.drafts.delete(first, Seen.of(draft)))
    expect drafts_of(eve) == [other] and eve.send(Server.results.get(id)) == revealed
  })
}

// What its editor and a trainee are sent about an exercise.
fn replies_about(id: Str, eve: TestClient, trainee: TestClient) -> List<Text> {
  replies = [
    eve.post_call(Server.exercises.get(id)),
    eve.post_call(Server.desk.answers(id)),
    eve.post_call(Server.desk.roll(id)),
    trainee.post_call(Server.versions.mine(id)),
    trainee.post_call(Server.results.get(id)),
  ]

  expect replies.all(it => it.status() == 200)
  replies.map(it => it.body)
}

test "whatever becomes of the draft, even in the same class, its exercise stays as it was" {
  play(() => {
    Week { eve, ann, id, .. } = story_open()
    ann.send(Server.versions.arrange(id, [3, 2, 1, 0]))
    if each(false, true) { eve.send(Server.desk.close(id)) }
    before = replies_about(id, eve, ann)

    draft_id = eve.send(Server.opening.use_again(id))
    draft = eve.send(Server.drafts.get(draft_id))
    changed = ExerciseDraft { ..draft, paragraphs: draft.paragraphs[1..], short_limit: 1 }
    _ = eve.send(Server.drafts.save(draft_id, Edit.of(draft, changed)))
    mistake = eve.send(Server.opening.open(draft_id, class_of(eve), Seen.of(changed)))
    ann.send(Server.versions.arrange(mistake, [2, 1, 0]))
    taken_back = eve.send(Server.opening.take_back(mistake))
    again = eve.send(Server.opening.open(taken_back, class_of(eve), Seen.of(drafts_of(eve)[0])))
    ann.send(Server.versions.hand_in(again, [2, 1, 0]))
    eve.send(Server.desk.close(again))
    expect replies_about(id, eve, ann) == before
  })
}

test "a story that's used again is shuffled afresh, so three paragraphs come in all six orders" {
  play(() => {
    eve = editor("eve")
    id = opened(eve, ExerciseDraft { ..two_essentials, paragraphs: two_essentials.paragraphs[..3] })
    var orders = Set<List<Text>>()
    for _ in 0..80 {
      draft_id = eve.send(Server.opening.use_again(id))
      again = eve.send(Server.opening.open(draft_id, class_of(eve), Seen.of(drafts_of(eve)[0])))
      orders.add(eve.send(Server.exercises.get(again)).passages.map(it => it.text))
    }

    expect orders.size == 6
  })
}

test "a story that was saved before there were classes can be used again" {
  play(() => {
    upgrade_from(:before_classes)
    ed = signed_in("ed")
    for listed in ed.send(Server.exercises.list()) {
      draft = ed.send(Server.drafts.get(ed.send(Server.opening.use_again(listed.id))))
      expect draft.headline == listed.headline and draft.problems().is_empty()
      expect draft.paragraphs.map(it => Text(it.text))
        == ed.send(Server.exercises.get(listed.id)).passages.map(it => it.text)
    }

    expect drafts_of(ed).size == 2
  })
}

test "when uses race a close or a take-back, just those that were accepted make a whole draft" {
  is_taken_back = each(false, true)
  play(() => {
    (eve, ed) = (editor("eve"), enroll(editor("ed")))
    id = opened(eve, two_essentials)
    whole = as_lettered(two_essentials, eve, id)
    simulate(only: [], () => {
      replies = tasks.map_index(3, i => match i {
        0 => eve.post_call(Server.opening.use_again(id))
        1 => ed.post_call(Server.opening.use_again(id))
        _ if is_taken_back => eve.post_call(Server.opening.take_back(id))
        else => eve.post_call(Server.desk.close(id))
      })

      (hers, his, ending) = (replies[0].status(), replies[1].status(), replies[2].status())
      expect ending == 200
      if is_taken_back {
        expect hers is 200 | 404 and his is 403 | 404
        expect drafts_of(eve) == List.filled(if hers == 200 { 2 } else { 1 }, whole)
      } else {
        expect hers == 200 and his is 200 | 403 and drafts_of(eve) == [whole]
      }

      expect drafts_of(ed) == List.filled(if his == 200 { 1 } else { 0 }, whole)
    })
  })
}
