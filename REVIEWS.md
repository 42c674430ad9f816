# Reviews

## 2027-01-09, of e7c23f1
Two bugs were found. Neither loses data or gives a wrong score.

### Bugs, worst first
1. **A removal puts the new code on the projector, if it's made from another screen.**
   - Input: Eve opens Monday's screen on the projector, and presses **Show the code**. In a second
     tab, or on another device, she removes Ann.
   - Right answer: the code folds away. NOTES.md says that it "folds again when someone is removed",
     and Eve has just been told that the code is replaced so that Ann can't use it again.
   - What happened: the projector's code stayed unfolded, and changed by itself to the new one. Ann
     entered that, and was back in the class. Seen in a scene, and on the built server in Chromium.
2. **Turkish names that differ only in capitals aren't treated as namesakes.** This one is small.
   - Input: a class has members named "Işık" and "IŞIK", or "İpek" and "ipek". Its editor fetches
     the marks.
   - Right answer: both rows have an address, since README.md says that names are compared without
     regard to capitals. "Straße" and "STRASSE" do get theirs.
   - What happened: neither row has one.

### For the owner to decide
Each was tried, and isn't ruled out by the spec or the notes. Some were chosen on purpose.
- **Should opening a draft warn of unsaved edits?** Eve changes a rating and a limit, presses Back
  without saving, and opens the draft. The class gets the old ones, and nothing says that she has
  edits. Taking it back gives her the old ones too, and after one hand-in she can't even do that.
- **Should a take-back warn that it shows the answers?** It leads straight to the form with every
  rating and limit, from a screen that may be on a projector. "Use this story again" does warn.
- **Should anything warn that one class can spoil a story for another?** Ann, who was in both, got
  the answers from the first reveal, and then handed in to the second. NOTES.md asks this too.
- **Should one editor's classes need different names?** With two called "Monday", the draft's list
  of classes shows "Monday" twice, and the question before a close can't say which it means.
- **Should someone be able to take over a class?** Once its editor is demoted, the code still lets
  people in, and neither they nor an admin can replace it. Once they're disabled, an admin can't
  close their exercise or get the marks.
- **Should an editor be able to disable a colleague's trainee?** Ed, who wasn't in Monday, disabled
  Ann. She was signed out in the middle of Eve's exercise, and dropped off its roll.
- **Are these two known limits still acceptable?** "Ann" and "Аnn", with a Cyrillic А, look the same
  in the marks and get no addresses. A colleague can read the answers of an open sample story.

### What else was tried, and held
- **Scores.** The built server was given 120 members and 100 closed exercises, 88 of them of the
  largest size. The marks took 0.2 s, and each score and benchmark matched a separate model. So did
  447 rows and versions that were read back in Chromium, with their cuts, worst losses and excuses.
  Every row could be scrolled to at 1280 and 390 pixels, and was printed.
- **The server.** Thirty hand-ins raced a close, a take-back and a `kill -9`, and none that was
  accepted was lost. Visitors, trainees in an editor's calls, broken orders and huge pastes were
  refused. It wouldn't start on a data file that was cut by a third.
- **The page.** Hand-ins that arrive up to two minutes late, a drag while classmates hand in, one
  draft edited on two devices, typing during a slow save, signing out from a second tab, Back after
  signing out, marks that change while they're shown, and odd names, limits and pasted text.

### What's called proved
Six slips were planted together in a scratch copy, and `stet prove` still passed. None is in the
program, and the tests weren't run on them. README.md now says where each proof stops.
- A new mutation makes its caller a member of any class, without its code.
- A new query tells anyone whether a class's code sorts before a guess, which is enough to find it.
- `opening.open` takes the shuffle's seed from the paragraph that was typed first.
- `classes.remove` passes on its two ids the wrong way round.
- `exercises.get` sends the paragraphs in reverse, so that trainees arrange the wrong ones.
- The roll leaves out every trainee who hasn't handed in.
