// Taking a story through a scene: writing it, opening it and handing it in.
import calls { Edit, Seen }
import server/scenarios { TestClient }
import ../../share/entries { Importance }
import ../../share/exercise_draft { ExerciseDraft }
import ../../share/order { Order }
import ../../share/passage { letter }
import ../drafts
import ../exercises
import ../opening
import ../versions
import ./classrooms { class_of }
import ./stories { mill_fire }

// Saves a new draft, and returns its id.
pub fn write(author: TestClient, draft: ExerciseDraft) -> Text {
  id = author.send(Server.drafts.create(draft.headline, ""))
  _ = author.send(Server.drafts.save(id, Edit.of(author.send(Server.drafts.get(id)), draft)))
  id
}

pub fn saved_ratings(author: TestClient, id: Str) -> List<Importance?> {
  author.send(Server.drafts.get(id)).paragraphs.map(it => it.importance)
}

// Opens an exercise with these contents in its author's first class, and returns its id.
pub fn opened(author: TestClient, draft: ExerciseDraft = mill_fire) -> Text {
  opened_in(author, class_of(author), draft)
}

pub fn opened_in(author: TestClient, class_id: Str, draft: ExerciseDraft = mill_fire) -> Text {
  author.send(Server.opening.open(write(author, draft), class_id, Seen.of(draft)))
}

// The order whose paragraphs begin with these words, wherever the shuffle has put them.
pub fn order_of(reader: TestClient, id: Str, first_words: Str) -> Order {
  order_of_openings(reader, id, first_words.split_text(" ").list())
}

// The same, for a story in which one word isn't enough to tell the paragraphs apart.
pub fn order_of_openings(reader: TestClient, id: Str, openings: [Str]) -> Order {
  passages = reader.send(Server.exercises.get(id)).passages
  openings.map(opening => {
    passages.find_where(it => it.text.starts_with(opening)) else panic("no paragraph begins so")
  })
}

pub fn hand_in_as(trainee: TestClient, id: Str, first_words: Str) {
  trainee.send(Server.versions.hand_in(id, order_of(trainee, id, first_words)))
}

pub fn counted_order(trainee: TestClient, id: Str) -> Order? {
  trainee.send(Server.versions.mine(id)).handed_in?.order
}

// Spells an order as the screen does, such as "BACD".
pub fn letters_of(order: Order) -> Text { order.map(place => letter(place)).join("") }
