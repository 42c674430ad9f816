// Data as it was saved before each of the two upgrades in upgrades.stet, by a scene.
import server/scenarios { kill, move_clock, start, write_file }

pub type OldData =
  // Eve had closed an exercise with Ann's `strong_lead` and Bo's `buried_lead`, and Bo had also
  // handed in to one that was still open.
  | before_bylines
  // Eve had closed "Mill fire", with versions by Ann and Bo. Ed's "Still open" had a version by
  // Ann, and Bo had begun it. The admin had only a draft. Di had been invited, and Flo had been
  // disabled.
  | before_classes

const bylines_files = embed "../before_bylines/"
const classes_files = embed "../before_classes/"

// Restarts the server on this data, which it then upgrades.
pub fn upgrade_from(saved: OldData) {
  kill()
  files = if saved is :before_bylines { bylines_files[..] } else { classes_files[..] }
  for (name, bytes) in files { write_file("data/{name}", bytes) }
  move_clock(48h)  // Or this scene's calls would be taken for repeats of that one's.
  start([])
}
