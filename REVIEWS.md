# Reviews

## 2027-01-09, of e7c23f1
Two bugs were found. Neither loses data or gives a wrong score.

### Bugs, worst first
1. **A removal puts the new code on the projector, if it's made from another screen.**
   - Input: Eve opens Monday's screen on the projector, and presses **Show the code**. In a second
     tab, or on another device, she removes Ann.
   - Right answer: the code folds away. NOTES.md says that it "folds again when someone is removed",
     and Eve has just been told that the code is replaced so that Ann can't use it again.
   - What happened: the projector's code stayed unfolded, and changed by itself to the new one. Ann
     entered that, and was back in the class. Seen in a scene, and on the built server in Chromium.
2. **Turkish names that differ only in capitals aren't treated as namesakes.** This one is small.
   - Input: a class has members named "Işık" and "IŞIK", or "İpek" and "ipek". Its editor fetches
     the marks.
   - Right answer: both rows have an address, since README.md says that names are compared without
     regard to capitals. "Straße" and "STRASSE" do get theirs.
   - What happened: neither row has one.

### For the owner to decide
Each was tried, and isn't ruled out by the spec or the notes. Some were chosen on purpose.
- **Should opening a draft warn of unsaved edits?** Eve changes a rating and a limit, presses Back
  without saving, and opens the draft. The class gets the old ones, and nothing says that she has
  edits. Taking it back gives her the old ones too, and after one hand-in she can't even do that.
- **Should a take-back warn that it shows the answers?** It leads straight to the form with every
  rating and limit, from a screen that may be on a projector. "Use this story again" does warn.
- **Should anything warn that one class can spoil a story for another?** Ann, who was in both, got
  the answers from the first reveal, and then handed in to the second. NOTES.md asks this too.
- **Should one editor's classes need different names?** With two called "Monday", the draft's list
  of classes shows "Monday" twice, and the question before a close can't say which it means.
- **Should someone be able to take over a class?** Once its editor is demoted, the code still lets
  people in, and neither they nor an admin can replace it. Once they're disabled, an admin can't
  close their exercise or get the marks.
- **Should an editor be able to disable a colleague's trainee?** Ed, who wasn't in Monday, disabled
  Ann. She was signed out in the middle of Eve's exercise, and dropped off its roll.
- **Are these two known limits still acceptable?** "Ann" and "Аnn", with a Cyrillic А, look the same
  in the marks and get no addresses. A colleague can read the answers of an open sample story.

### What else was tried, and held
- **Scores.** The built server was given 120 members and 100 closed exercises, 88 of them of the
  largest size. The marks took 0.2 s, and each score and benchmark matched a separate model. So did
  447 rows and versions that were read back in Chromium, with their cuts, worst losses and excuses.
  Every row could be scrolled to at 1280 and 390 pixels, and was printed.
- **The server.** Thirty hand-ins raced a close, a take-back and a `kill -9`, and none that was
  accepted was lost. Visitors, trainees in an editor's calls, broken orders and huge pastes were
  refused. It wouldn't start on a data file that was cut by a third.
- **The page.** Hand-ins that arrive up to two minutes late, a drag while classmates hand in, one
  draft edited on two devices, typing during a slow save, signing out from a second tab, Back after
  signing out, marks that change while they're shown, and odd names, limits and pasted text.

### What's called proved
Six slips were planted together in a scratch copy, and `stet prove` still passed. None is in the
program, and the tests weren't run on them. README.md now says where each proof stops.
- A new mutation makes its caller a member of any class, without its code.
- A new query tells anyone whether a class's code sorts before a guess, which is enough to find it.
- `opening.open` takes the shuffle's seed from the paragraph that was typed first.
- `classes.remove` passes on its two ids the wrong way round.
- `exercises.get` sends the paragraphs in reverse, so that trainees arrange the wrong ones.
- The roll leaves out every trainee who hasn't handed in.

## 2027-01-09, a second review, of bf2cf70
This looked where the first didn't: outages, the keyboard and touch, accounts, mail, the upgrade and
load. Four more bugs were found, each on the built server in Chromium. The first two can leave a
trainee marked on an order that they didn't mean to hand in.

### Bugs, worst first
1. **An outage of over 30 seconds throws away moves that the screen calls saved.**
   - Input: Ann's connection drops while she's at ABCD. She makes five moves, to DCAB, and presses
     **Hand in**. The connection is back about 40 seconds later, and she presses it again.
   - Right answer: she hands in DCAB, or is told that her moves were lost. NOTES.md says that "each
     move is saved", and so does her screen.
   - What happened: the screen said "Your moves are saved" all along, beside "Waiting for the server.
     Please keep this page open." After about 30 seconds the story jumped back to ABCD, with "The
     server can't be reached. Please try again." No message said that her moves had gone, and trying
     again handed in ABCD. They're also lost if she never presses **Hand in**.
2. **Hand in ignores a paragraph that's been moved with the arrow keys and not put down.**
   - Input: Ann clicks paragraph D's handle, and presses Up three times. The screen shows DABC and
     "Your moves are saved", and doesn't say that D has to be put down. She clicks **Hand in**.
   - Right answer: she hands in DABC, which was on her screen as she pressed, or is stopped.
   - What happened: ABCD was handed in, with the usual "Handed in on…". D went back to the bottom,
     and only a screen reader was told that the move was canceled. Tab and then Enter does the same.
3. **A stranger can show up under People with someone else's email address.**
   - Input: they create an account whose address is ed.smith@example.com written backwards, which is
     itself a valid address. Their name is "Ed Smith ", followed by U+202E, an invisible character
     that reverses the text after it. They need to get mail at the backwards address.
   - Right answer: People shows the address that they confirmed. It's all that an admin has to go by
     in giving out a role, which is why joining takes a mailed code.
   - What happened: the row read exactly "Ed Smith (ed.smith@example.com)". One press of its **Make
     admin** made the stranger an admin.
4. **One way of signing out erases an editor's unsaved work without asking.** This one is small.
   - Input: Ed types a note in a draft, and doesn't save it. In another tab, a trainee's invitation
     is opened, a password is set, and **Sign in with it** is pressed. Nobody else signs in, and Ed
     signs back in.
   - Right answer: a question first. NOTES.md says that such work is "erased when they sign out,
     which asks first, or when someone else signs in there".
   - What happened: Ed was signed out with no question, and the note was gone.

### For the owner to decide
- **Should a removed member's marks stay?** The question says "What they handed in still counts",
  but their row, scores and total leave the marks, as NOTES.md has it. The reveals keep them.
- **Should a dash with no spaces part two words?** "Two workers—both men—died." has 3 words, and has
  5 with spaces round the dashes. A paragraph in Chinese has 1. That's the rule in NOTES.md, but it
  changes where a pasted story is cut.
- **Should a version's screen name its class?** It has only the headline, which two classes may now
  share. Likewise, two uses of one story look just the same in the list of drafts.
- **Should the answer key suit an upright tablet?** At widths of 800 to 834 pixels, a paragraph gets
  74, which is a word or two to a line. At 820 the last column also has to be scrolled to.

### What else was tried, and held
- **The upgrade.** The last release without classes was built, used, and replaced with three tabs
  open. A trainee's old tab still handed in, an editor's was told to reload, unsaved edits were kept,
  and the marks were in the order of closing.
- **Accounts.** 120 people joined and signed in at once from one address. Joining with a taken or an
  invited address was refused, as were inviting a taken one, withdrawing a real account and an
  editor's changing a colleague's invitation. ADMIN_EMAIL didn't promote a trainee, or bring back an
  admin who was demoted or disabled. With 2,500 accounts, the newest was still on the roll.
- **The server.** Mail that was queued while the relay was down arrived after a restart. A second
  server on the same data was refused. With 60 large exercises closed, 120 members moved and handed
  in while following changes. No move took over 0.05 s, and the reveal showed in 0.2 s.
- **The page.** A touch drag up a whole story, nine tabs through a restart, a session that ends under
  a question, a second person at the same browser, slow replies to opening, taking back and using a
  story again, the largest draft in four-byte characters, and a reveal in the dark. Eight screens
  were no wider than the window at 320, 600, 700 and 900 pixels.
