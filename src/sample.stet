// An invented story for an editor to try. It's kept out of share/, since the page would then carry
// its answer key.
import ../share/entries { Importance }
import ../share/exercise_draft { DraftParagraph, ExerciseDraft }

pub fn ferry_story() -> ExerciseDraft {
  ExerciseDraft {
    headline: "Ferry hits pier at Port Ellery",
    briefing: "You're writing for tomorrow's Harbor Courier. Many of its readers take this ferry to work.",
    paragraphs: List.filled_by(facts.size, id => {
      (importance, text, note) = facts[id]
      DraftParagraph { id, text, importance, note }
    }),
    short_limit: 60,
    medium_limit: 125,
    long_limit: 185,
  }
}

const facts: List<(Importance, Text, Text)> = [
  (
    :essential,
    "Fourteen people were injured, two seriously, when the morning ferry struck the pier at Port Ellery on Tuesday with 212 passengers aboard.",
    "Who, what, where and when. This is the story if nothing else runs.",
  ),
  (
    :essential,
    "All crossings are canceled until at least Friday, leaving the 3,000 residents of Gannet Island without their only public link to the mainland.",
    "It changes what thousands of readers do tomorrow.",
  ),
  (
    :major,
    "Crew members reported a fault in the ship's steering twice last month, according to maintenance logs seen by the Courier. The operator declined to comment.",
    "Nobody else has this, and it points to a cause.",
  ),
  (
    :major,
    "The coast guard will run an emergency boat for medical appointments. Islanders can book a place at the harbor office.",
    "Some readers need this to get care.",
  ),
  (
    :useful,
    "“There was no warning at all. People on the stairs just went flying,” said Marta Oyelaran, a nurse who treated passengers on the car deck.",
    "A strong witness, but she adds no new fact.",
  ),
  (
    :useful,
    "Federal investigators are due to board the vessel on Wednesday, and expect to publish their first findings within 30 days.",
    "It says what happens next.",
  ),
  (
    :background,
    "The ferry, the Island Belle, was built in 1988 and refitted six years ago. It makes eight crossings a day and can carry 40 cars.",
    "Context that the story can stand without.",
  ),
  (
    :background,
    "The route's last serious accident was in 2009, when a freight barge ran aground in fog. Nobody was hurt.",
    "",
  ),
  (
    :filler,
    "Mayor Dale Whitcombe said that his thoughts were with everyone affected, and praised what he called the town's unsinkable spirit.",
    "An important person saying nothing new.",
  ),
  (
    :filler,
    "A crate of live lobsters burst open in the collision. Several were last seen heading down the slipway for the sea.",
    "Irresistible, and the first thing to go.",
  ),
]
