# Notes

## Rules that must always hold
**Cuts and losses**

1. A cut keeps only whole paragraphs from the top, and stops at the first that doesn't fit, even if
   a later one would. A paragraph that ends exactly on the limit fits.
2. No lost fact is more important than the one that the reveal names, and none that's as important
   missed more cuts. Of those that are still tied, it names the one nearest to the top.
3. A loss is excused ("No shame in that") exactly when, at every length, the version printed as many
   facts as the benchmark did that are at least as important as its most serious fact lost.

**Exercises and drafts**

4. Only an editor or an admin writes an exercise, and only its author sees or changes a draft.
5. Until an exercise is closed, nobody but its editor can learn its importances, notes or limits,
   not even another editor or an admin. This holds for each exercise by itself, since reusing a
   revealed story is the editor's choice. The sample story's answers are no secret among editors.
6. The order in which the editor typed the paragraphs is never given away. The sample story's is no
   secret among editors.
7. Once an exercise is open, its paragraphs, importances and limits don't change. Its editor can
   only take it back whole, as a draft, and only while it's open and nobody has handed in, not even
   someone who has since been removed or disabled.
8. Only its editor closes an exercise, and an admin can't. If the editor has left, it stays open,
   with its secrets hidden.
9. Once an exercise is closed, it never reopens, and no order is added, changed or removed. Each
   version keeps the name that its author had at the close.
10. Using a story again makes a draft that has each paragraph exactly once, with its own importance
    and note. Neither that nor anything later done with the draft changes the exercise.

**Orders**

11. A version has each of the exercise's paragraphs exactly once.
12. Only you can change your order, and an editor can't hand in to their own exercise.
13. Until an exercise is closed, nobody can learn the order that someone else has chosen. That
    includes its editor.
14. What's handed in is the order that the trainee saw as they pressed, and their screen never calls
    an order saved or handed in when it isn't.

**Classes and people**

15. Someone who is neither a class's editor nor its member can learn nothing of it or its exercises,
    and can change nothing there, except by joining. That includes other editors and admins.
16. Apart from the upgrade to classes, a person becomes a member only by entering the class's
    current code themselves.
17. Only a class's editor is sent its code or its marks, and only they change it. A class is never
    deleted, and an exercise stays in the class that it was opened in.
18. Removing a member replaces the code, and leaves their orders as they were.
19. A class's code appears only where its editor has asked to see it since it last changed. So a
    change folds it away on every screen, and on one that's offline as soon as that's back.
20. The marks show only closed exercises, with the same scores as their reveals.
21. A trainee is never sent anyone else's email address. That includes an editor who was demoted.
22. Nobody's name can change how an address, or any other text around it, reads.

## Other rules
**Who may do what**
- A visitor can only sign in or create an account. A new account is a trainee, in no class.
- A trainee joins any number of classes, and arranges and hands in their open exercises. Once one is
  closed, they see the answer key and every version that was handed in, with its author's name, even
  if they joined later.
- An editor also creates classes, renames them, replaces their codes and removes their members, and
  invites or disables trainees. In a colleague's class they're like any trainee, except that they
  see namesakes' addresses, and can use a story again once its exercise is closed. They can use
  their own again at any time.
- An editor who was demoted still sees their classes, with the codes and the marks, and closes their
  exercises. They can't create or change a class, take an exercise back or use a story again. People
  can still join by the code.

**Classes**
- A class's name isn't blank, and has up to 60 characters. Two classes may have the same one.
- A code is 12 random letters and digits, with no 0, 1, I, L or O. Capitals and spaces don't matter.
  Entering the code of a class that you're in, or edit, changes nothing. Replacing it keeps the
  members, and nobody can leave a class by themselves.
- Someone who is removed loses sight of the class at once. Their hand-ins still count and are
  revealed, and their work is there if they rejoin.
- The marks have a row for each member, even a colleague or a disabled account, under today's name.
  They have a column for each closed exercise, in the order of closing. A total sets the scores
  against the benchmarks of just the exercises that were handed in.

**Writing and opening an exercise**
- An exercise has 3 to 26 paragraphs and three different limits. A limit may be so long that it cuts
  nothing, or so short that it keeps nothing.
- A word is a run of characters between spaces that has a letter or a digit. So "well-known" is one
  word, and a dash by itself is none. The headline isn't counted.
- What an editor has entered and not saved stays on their device, through a reload or a closed tab,
  and doesn't count until they save it. Meanwhile the draft's screen says so and links to it. The
  question before opening warns too, and the editor may still open the draft without it.
- Since those edits have the answers, they're erased when the editor signs out or someone else signs
  in there, and they may go if the session expires.
- A draft is opened in one of its editor's classes, and none is picked for them if they have several.
  That shuffles its paragraphs once and letters them, the same for everyone.
- Taking an exercise back discards any orders in progress. The draft has the shuffled order, and can
  go to any of the editor's classes.
- Each use of a story makes a separate, ordinary draft, which is the user's even if they're later
  removed from the class. It has the headline, the briefing, the limits and the rated paragraphs, in
  the order of their letters, and nothing else.
- "Use this story again" is shown only where it would work. While the exercise is open, a line beside
  it says that the draft shows the answers, since the screen may be on a projector.
- An exercise's screen has its class's current name with the headline, open or closed, and so do the
  questions that confirm closing it and taking it back.

**Arranging and handing in**
- Each move is saved, but only an order that's handed in counts. A trainee can hand in again until
  the exercise is closed, and the last one stands.
- A trainee's order stays for as long as they stay on its screen. Until it's saved the screen says
  so, and it's sent again by itself for as long as they may arrange.
- A hand-in is only sent by a press, and is given up after 30 seconds. The screen then says that it
  failed, or that it may not have arrived, and they have to press again.
- While a paragraph is picked up, the screen says how to put it down. Tab or Hand in also puts it
  down where it's drawn. Escape, or a click elsewhere outside the story, puts it back.
- The whole class can see how many have handed in, but until the close only the editor sees who.
  Their roll has everyone who has handed in, any member who has begun, and any other member who is a
  trainee and isn't disabled.

**The reveal**
- The class's table names the same loss as the reveal. Under a single cut, or the chart's slider,
  the worst loss is the most important paragraph below that cut, and in a tie the one nearest to the
  top.
- If a loss isn't excused, nothing is said in the excuse's place.
- Someone who arranged but didn't hand in gets a private reveal of their last order. That and a
  classmate's version are judged like a trainee's own.

**Names**
- A new name shows everywhere but on a closed exercise's versions. No name is refused or altered for
  the characters in it, and each is drawn in its own direction.
- Where versions of one exercise have the same name, editors and admins see just those authors'
  addresses, in the class's table and under each version's heading. The marks do the same for
  members who have the same name today.
- Names are compared without regard to capitals, spaces at the ends, repeated spaces, or whether an
  accented letter was typed as one character or two.
- No name can imitate the box that has each address under People, on a line of its own, or the "You"
  badge and the colored row that mark the reader's version in the class's table.

**Upgrades**
- A version that was closed before names were saved with versions has the name that its author had
  at the upgrade.
- The upgrade to classes gives each person with an open or closed exercise an "Original class" that
  holds them. Every other account that existed by then is a member, even one that's disabled or only
  invited.
