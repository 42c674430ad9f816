# Cut from the Bottom

A classroom exercise for trainee reporters. An editor creates a class, which trainees join by its code. The editor then pastes in a story's paragraphs, rates each in secret, and picks three secret word limits. Trainees drag the shuffled paragraphs into order and hand in. When the editor closes the exercise, everyone sees their story cut to all three lengths, a chart of importance against words, the most serious fact that they lost, and how their classmates did. Each class's screen keeps its marks for the editor. **Use this story again**, on an exercise's screen, copies it into a new draft for another class.

    ADMIN_EMAIL=you@example.com ADMIN_PASSWORD=a-long-password stet run --watch

Open http://127.0.0.1:8081, sign in with those, and choose **New exercise**, then **Use a sample story**. Create a class as you open it. To play a trainee, create an account in a private window, with the code that's printed in the terminal. Then enter the class's code, which is on the editor's screen for that class. The server also starts with no settings, but then has no editor.

An admin makes others editors under **People**, and can demote or disable any other admin. NOTES.md has the rules.

If two versions of an exercise have the same name, or two members in a class's marks do, editors also see their email addresses. Names are compared without regard to capitals, spaces at the ends, repeated spaces, or whether an accented letter was typed as one character or two. Names that only look alike count as different, so "Ann" with a Cyrillic А, or with an invisible character in it, gets no address. Turkish names that differ only in capitals, such as "Işık" and "IŞIK", may count as different too.

An editor's unsaved edits stay in their browser, and **Sign out** asks before it erases them. But **Sign in with it**, which is offered after a password has been set, erases them without asking.

## What's proved
`stet prove` shows these for every input. They're about calls that don't panic, and assume that Stet's store works and that sign-in finds the right person. Here "an editor" includes an admin.

Three gaps run through them all, and are only tested:
- **What the screens show.** The page works out each reveal with the proved cuts and scores, but what it gives them and what it draws aren't proved.
- **The first step of some calls.** Opening a draft, creating a class, replacing its code and removing a member first draw a random number. The roll, the reveal and the marks first fetch the accounts. The proofs begin after that step, and trust what it passes on.
- **How text is read:** how many words a paragraph has, which names count as the same, and that a code's capitals and spaces don't matter.

**Cuts and scores**
- A cut keeps whole paragraphs from the top, stays within its limit, and stops only at a paragraph that doesn't fit. More room never keeps less.
- A cut's most serious loss is the most important paragraph that it lost, and in a tie the one nearest to the top.
- A version's most serious loss is the most important paragraph that any of its three cuts lost. Of equals it's the one that missed the most cuts, and of those the one nearest to the top.
- A paragraph scores its points once for each cut that it survives. Only a story that loses nothing gets full marks.
- The benchmark, which versions are compared with, has every paragraph. It puts the most important first, and of equals the shortest.
- A version's most serious loss is excused ("No shame in that") exactly when, at all three lengths, it printed at least as many facts of that importance or higher as the benchmark did.
- It's never excused if a cut lost such a fact where the benchmark printed them all, or where it would have fitted in place of less important paragraphs.

**Classes and marks**
- Your lists have exactly the classes that you edit or are a member of, and their exercises. You can't fetch any other exercise, or its reveal.
- Entering a code works exactly when it's a class's current code. It adds you to that class, unless you edit it, and changes nothing else.
- An editor can always replace their class's code, and nothing else changes.
- An editor can remove any member of their class. That takes out just that person, replaces the code and touches no order. That a new code differs from the last is checked on every call.
- An exercise's roll, which shows its editor who has handed in, has everyone who has. Anyone else on it is a member of the class. Which of those members it waits for is only tested.
- A screen can follow a stamp of its class's code, to know when that changes. Asking for the code with a stamp works exactly when you're its editor and the current code has that stamp. That different codes get different stamps rests on SHA-256, and that the page asks in this way is only tested.
- Only its editor gets a class's code, its stamp or its marks. The marks have a row for each member who has an account, and a column for each of the class's closed exercises and no other.
- A cell has the score of that member's version in the reveal, and is empty only if they didn't hand in. A total adds up their scores, and the benchmarks of just the exercises that they handed in.
- A row comes with an email address exactly when the reader is still an editor, and another row has the same name today.

**Opening, handing in and the reveal**
- You can open a draft exactly when it's yours, finished and as you last saw it, and the class is yours. The exercise is in that class, and gets its limits and each of its paragraphs once, with that paragraph's own importance and note.
- Each importance and note stays with its paragraph when an exercise is taken back, when its editor looks at the answers, and at the reveal. That trainees are given those same paragraphs to arrange, under the same letters, is only tested.
- For a given random number, the shuffle doesn't depend on the order in which the paragraphs were typed, or on their ratings.
- Your order is saved exactly when it has each paragraph once, the exercise is open, and you're a member of its class and not its editor. It's saved as you sent it, and nothing else changes. Neither moving nor handing in can panic.
- Its editor can always close an exercise. The reveal then has exactly the versions that were handed in to it, each once, under the name that its author had at the close. Only the reader's own is flagged as theirs.
- A version comes with its author's email address exactly when the reader is an editor, and another version there has the same name.

**Using a story again**
- An editor gets a draft exactly when the exercise is their own, or it's closed and they're in its class. The page is told to offer the button in just those cases, and is sent the class's current name.
- A trainee or a demoted editor never gets a draft. The refusal that they're sent is only tested.
- The draft is new, and belongs to whoever asked. It has the headline, the briefing, the limits, and each paragraph once, in the order of their letters and with its own importance and note. Nothing else changes, and a refusal changes nothing.
- Saving or deleting a draft changes only drafts. Opening a draft, or taking an exercise back, leaves every other exercise as it was, with its answers, its orders and their names.

**Saved data**

These hold for every call that saves something, including any that's added later. Each is also checked before a change is saved.
- Only an editor creates or changes a class or its code, and only their own. A class is never deleted or handed over.
- Nobody else can make you a member of a class. That you need its code is proved only for **Join class**, which is the one way in today.
- Only its editor removes a member, and that changes the code.
- Only an editor opens an exercise. It's in one of their own classes, and stays there.
- Only its editor closes an exercise, and it never reopens. Its paragraphs and answers never change, and it can only be taken back while it's open and nobody has handed in.
- An exercise has 3 to 26 paragraphs, with one rating for each. Its answers and orders go when it does.
- No order is added, changed or removed once its exercise is closed.
- Closing an exercise saves each version's name, as its author has it then. That's never changed or removed.
- Only you can save your order, and only while you're a member of the class. It has each paragraph exactly once, and an editor has none in their own exercise.
- Only an editor saves a draft or sets someone else's name, and only its author changes a draft.

The exception is an upgrade from a release without classes, whose first start creates classes and adds their members. And since these rules are about changes, they don't vouch for data from a backup or another release. A new release checks only that each exercise there has 3 to 26 paragraphs, and its editor's rating for each.

**Secrets**
- If you're neither a class's editor nor its member, no reply or refusal depends on anything in it, or on whether it exists, unless you enter its code.
- When you fetch a class, an exercise, an order or a draft, no reply or refusal depends on:
  - a class's code, unless you're its editor;
  - an open exercise's importances, notes or limits, unless you're its editor;
  - the order that someone else has handed in to an open exercise;
  - someone else's order in progress, even after the close;
  - someone else's draft, or whether there is one.
- When you change one of those, no reply or refusal depends on what's in someone else's answers, order or draft, and none of that is copied anywhere. The one exception is that using a closed exercise's story again copies its answers, which the reveal already shows. That a change copies nothing else from someone else's class, such as its paragraphs, isn't proved in general.
- Neither the reveal, the roll nor the marks send a trainee anything that depends on an email address, even if they're a demoted editor.

These cover the calls that are listed in src/secrecy/call_list.stet, and a new call has to be added there by hand. The compiler stops any other call from reading answers, orders or drafts. It doesn't fully protect codes, since any call can search them.

They don't cover how long a reply takes, the time that each id begins with, or what's kept or shown in an editor's browser. Every editor can load the sample story's answers. And if two exercises have the same story, someone who sees one's reveal knows the other's answers.

## What's only tested
- That the whole running server keeps those secrets, including its routes for accounts, and that only the editor can tell who has handed in. For this, scenes are played twice with different secrets, and everything that an outsider is sent has to match.
- That no other route sends a trainee someone else's email address.
- That the paragraphs are shuffled at all, fairly, and afresh at each opening.
- The points that each importance is worth, a draft's preview, and the scores and progress in the list of exercises.
- That the marks' columns are in the order of closing, and their rows in the order of names.
- That opening, taking back, using a story again, closing and the reveal don't panic, even on the largest exercise, and that the calls about classes and marks don't.
- What saving and deleting do to a draft, and that an editor's unsaved work outlasts a reload or a closed tab, and is erased when they sign out.
- That versions which an earlier release closed get their names when this one first starts, and that its exercises and accounts are put in the original classes, just once.
- Renaming a class, that its code is random, and that no change gives its code away.
- That a saved order or a removal survives races, lost replies and crashes, and that using a story again survives races and lost replies.
- That a trainee's order outlasts an outage and is then saved, that Hand in takes the order that's drawn, and that the screen only calls an order saved or handed in when it is. These are tried on random runs of moves, presses and network faults.
- That a code folds away on every screen when it changes, and that the new one isn't sent there until it's asked for.
- That every screen draws each name in a box of its own, and that no character which directs text gets out of it. That stacked accents stay in it too has only been looked at.
- That a draft warns of its unsaved edits.
- Accounts and roles.
- Everything on the screens, including "No shame in that" for an excused loss. Page tests read back the cuts, the chart and the tables, and compare them with answers worked out by hand. Others measure the chart's labels, the longest names and a full class's marks, on a wide screen and on a phone.

`stet test` runs the tests, which need Node 22.15 or later and Chromium. .ci/run has the full gate.

## Finding your way
- share/cutting.stet has the cut, the score, and the rules for naming and excusing a loss. share/ is used by both sides, so anyone can read it.
- src/ is the server. state.stet has the data, change_rules.stet says how it may change, and access.stet says who may see it. classes.stet (with codes) has joining and removing, and marks.stet the marks. An exercise passes through drafts, opening (with dealing, taking back and using a story again), versions, desk (with bylines) and results.stet. secrecy/ and the files that end in _proofs have only proofs.
- src/before_bylines/ and src/before_classes/ have a small class's data as earlier releases saved it, which tests upgrade. upgrades.stet says how.
- proofs/found/ has the proofs that took a long search. Commit it when `stet prove` changes it.
- site/src/ is the page, which starts in app.stet. It uses Stet's look, sortable list, data table, tabs, dialogs, toasts and autosave. A trainee's screen is workbench.stet, with arranging.stet for what's been saved and sorting.stet for a paragraph that's held. The question about removing a member is a dialog with markup, since `dialog.confirm` can't set a name apart. The chart is drawn by hand, since Stet has no part for one. A draft's class is picked with a plain select, since an editor has too few for a combobox. extra/undo was left out because "Undo my changes" just goes back to the order that the server has.

## Putting it online
Stet's pages are experimental, and `stet doc KNOWN.pages` lists their known bugs.

For a hosting service, run `stet release --verify --target x86_64-linux-gnu` and then `stet deploy docker`, which adds a Dockerfile and out/backup. Ship everything in out/, and give it these settings. `stet doc DEPLOY BACKUPS` has the rest.
- HOST=0.0.0.0 serves other machines, and PORT is 8080 by default. HOSTS lists the names that people call it by, separated by commas, such as notes.example.com or a router's nas.lan or nas.fritz.box. The server refuses any other, apart from an address or a local name such as localhost.
- STET_BEHIND_PROXY=https says that a proxy in front of it handles TLS. With no proxy, as on a local network, set it to `none`. Passwords and cookies then travel unencrypted.
- DATA is the folder that it saves in, which has to be on a disk that lasts. After the first start, set DATA_THERE=1, so that it won't start empty if that disk is missing. Back it up with `out/backup --from FOLDER --to NEW_FOLDER`, and never with cp. Do that before an upgrade, since a release without classes won't start on data that this one has opened.
- ADMIN_EMAIL and ADMIN_PASSWORD add an admin. Use an address that's yours, since its mail can reset the password. If no admin can sign in, a new address adds another.
- SMTP is the mail relay's HOST:PORT, and SMTP_LOGIN is user:password@HOST if it needs a login. MAIL_FROM is the sender's address, and SITE_URL is where a mail's links lead.
