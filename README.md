# Cut from the Bottom

A classroom exercise for trainee reporters. An editor creates a class, which trainees join by its code. The editor then pastes in a story's paragraphs, rates each in secret, and picks three secret word limits. Trainees drag the shuffled paragraphs into order and hand in. When the editor closes the exercise, everyone sees their story cut to all three lengths, a chart of importance against words, the most serious fact that they lost, and how their classmates did. Each class's screen keeps its marks for the editor. **Use this story again**, on an exercise's screen, copies it into a new draft for another class.

    ADMIN_EMAIL=you@example.com ADMIN_PASSWORD=a-long-password stet run --watch

Open http://127.0.0.1:8081, sign in with those, and choose **New exercise**, then **Use a sample story**. Create a class as you open it. To play a trainee, create an account in a private window, with the code that's printed in the terminal. Then enter the class's code, which is on the editor's screen for that class. The server also starts with no settings, but then has no editor.

An admin makes others editors under **People**, and can demote or disable any other admin. NOTES.md has the rules.

If two versions of an exercise have the same name, or two members in a class's marks do, editors also see their email addresses. Names are compared without regard to capitals, spaces at the ends, repeated spaces, or whether an accented letter was typed as one character or two. Names that only look alike count as different, so "Ann" with a Cyrillic А, or with an invisible character in it, gets no address.

## What's proved
`stet prove` shows these for every input. They're about calls that don't panic, and assume that Stet's store works and that sign-in finds the right person.

**Cuts and scores**
- A cut keeps whole paragraphs from the top, stays within its limit, and stops only at a paragraph that doesn't fit. More room never keeps less.
- A cut's most serious loss is the most important paragraph that it lost, and in a tie the one nearest to the top.
- A version's most serious loss is the most important paragraph that any of its three cuts lost. Of equals it's the one that missed the most cuts, and of those the one nearest to the top.
- A paragraph scores its points once for each limit that it ends within. Only a story that loses nothing gets full marks.
- The benchmark has every paragraph, with the most important first, and of equals the shortest.
- A version's most serious loss is excused exactly when, at all three lengths, it printed as many facts of that importance or higher as the benchmark did. A version that lost nothing isn't excused. Nor is one that lost such a fact where the benchmark printed them all, or where it would have fitted in place of the lesser paragraphs that were printed.

**Classes and marks**
- You're listed exactly the classes that you edit or are a member of, and exactly their exercises. Only those exercises, and their reveals, can be fetched.
- A code is taken exactly when a class has it now, and then makes just the caller a member of just that class, unless they edit it. Drawing a code, and ignoring its capitals and spaces, are only tested.
- An editor can always replace their class's code, and nothing else changes. They can remove exactly its members, which takes out just that person, replaces the code and touches no order. That the new code differs from the last is checked on every call.
- The roll leaves out no account that has handed in, and has no outsider who hasn't.
- Only its editor gets a class's code or marks. The marks have a row for each member who has an account, and a column for each of the class's closed exercises and no other.
- A cell has the score that the version in that exercise's reveal earns, and is empty just if there's none. A total adds up the row's scores, and the benchmarks of just those exercises.
- A row comes with an address exactly when the reader is an editor or an admin, and another row has the same name today.
- The columns are sorted by a stamp that's saved at the close. That it follows the order of closing is only tested, and so is sorting the rows by name.

**Opening, handing in and the reveal**
- A draft is opened exactly when it's yours, finished and as you last saw it, and the class is yours. The exercise is in that class, and gets its limits and each of its paragraphs once, with that paragraph's own importance and note.
- Taking an exercise back, the editor's answers and the reveal all keep each rating with its own paragraph.
- The paragraphs are dealt in the same way whichever order they were typed in, and whatever their ratings.
- An order is saved exactly when it's complete, the exercise is open, and you're a member of its class and not its editor. It's saved as you sent it, and nothing else changes. Neither moving nor handing in can panic.
- Its editor can always close an exercise. The reveal then has exactly the versions that were handed in to it, each once, under the name that was saved for it. Just the reader's own is flagged as theirs.
- A version comes with its author's address exactly when the reader is an editor or an admin, and another version there has the same name. Which names count as the same is only tested.

**Using a story again**
- An editor or an admin gets a draft exactly when the exercise is their own, or it's closed and they're in its class. The page is told to offer it in just those cases, and is sent the class's current name. That this call refuses trainees and demoted editors is tested, and the rules for saved data give them no draft.
- The draft is a new one of the caller's. It has the headline, the briefing, the limits, and each paragraph once, in the order of their letters and with its own importance and note. Nothing else changes, and a refusal changes nothing.
- Saving or deleting a draft changes only drafts. Opening one, or taking it back, leaves every other exercise as it was, with its key, its orders and their names.

**Saved data,** for every mutation, including any that's added later. None may skip its proof, and each rule is also checked before a change is saved.
- Only an editor or an admin creates or changes a class or its code, and only their own. A class is never deleted or handed over.
- After the first start, a person only becomes a member by a change of their own that has the class's current code. Only its editor removes one, and that changes the code.
- An exercise is opened in one of its editor's own classes, and stays there.
- Only its editor closes an exercise, and it never reopens. Its paragraphs and answer key never change, and it can only be taken back while it's open and nobody has handed in.
- An exercise has 3 to 26 paragraphs, and an answer key with one rating for each. Its key and orders go when it does.
- No order is added, changed or removed once its exercise is closed.
- Closing an exercise saves a name for each of its versions. That's the name that its author has then, and it's never changed or removed.
- Only you can save your order, and only while you're a member of the class. It has each paragraph exactly once, and an editor has none in their own exercise.
- Only an editor or an admin opens an exercise, saves a draft or sets someone else's name, and only its author changes a draft.

These are about changes. Of rows that come from a backup or another release, only the paragraphs' number and the key's owner and size are checked, when a new release starts.

**Secrets**
- If you're neither a class's editor nor its member, no reply or refusal depends on anything in it, or on whether it exists. That covers every query about classes, exercises, orders or drafts, and every mutation that reads a class or an exercise, apart from entering its code.
- No reply or refusal from one of those queries depends on:
  - a class's code, unless you're its editor;
  - an open exercise's importances, notes or limits, unless you're its editor;
  - the order that someone else has handed in to an open exercise;
  - someone else's order in progress, even after the close;
  - someone else's draft, or whether there is one.
- Neither the reveal, the roll nor the marks send a trainee anything that depends on an email address, even if they're a demoted editor.
- No mutation of classes, exercises, orders or drafts gives a reply or a refusal that depends on what's in someone else's key, order or draft, or copies any of it to another row. The one exception is that using a closed exercise's story again copies that exercise's key, which the reveal already shows.
- No other export can open a code, a key, an order or a draft, which the compiler checks.

These proofs say nothing about how long a reply takes, or about the time that each id begins with. Nor do they protect the sample story, whose answers every editor can load, or what's kept in an editor's browser. They treat each exercise by itself, so if two have the same story, someone who sees one's reveal knows the other's answers. They cover the exports listed in src/secrecy.stet, src/write_secrecy.stet and src/class_secrecy.stet, to which a new one has to be added by hand. For the roll, the reveal and the marks they leave out the line that fetches the accounts.

## What's only tested
- That the whole running server keeps those secrets, including its routes for accounts, and that only the editor can tell who has handed in. For this, scenes are played twice with different secrets, and everything that an outsider is sent has to match.
- That no other route sends a trainee someone else's email address.
- That the paragraphs are shuffled at all, fairly, and afresh at each opening.
- Counting words, the points that each importance is worth, a draft's preview, and the scores and progress in the list of exercises.
- That opening, taking back, using a story again, closing and the reveal don't panic, even on the largest exercise, and that the calls about classes and marks don't.
- What saving and deleting do to a draft, and that an editor's unsaved work outlasts a reload or a closed tab, and is erased when they sign out.
- That versions which an earlier release closed get their names when this one first starts, and that its exercises and accounts are put in the original classes, just once.
- Renaming a class, and that no mutation gives its code away.
- That a saved order or a removal survives races, lost replies and crashes, and that using a story again survives races and lost replies.
- Accounts and roles.
- Everything on the screens, including "No shame in that" for an excused loss. Page tests read back the cuts, the chart and the tables, and compare them with answers worked out by hand. Others measure the chart's labels, the longest names and a full class's marks, on a wide screen and on a phone.

`stet test` runs the tests, which need Node 22.15 or later and Chromium. .ci/run has the full gate.

## Finding your way
- share/cutting.stet has the cut, the score, and the rules for naming and excusing a loss. share/ is used by both sides, so anyone can read it.
- src/ is the server. state.stet has the data, change_rules.stet says how it may change, and access.stet says who may see it. classes.stet (with codes) has joining and removing, and marks.stet the marks. An exercise passes through drafts, opening (with dealing, taking back and using a story again), versions, desk (with bylines) and results.stet. The files that end in secrecy or _proofs have only proofs.
- src/before_bylines/ and src/before_classes/ have a small class's data as earlier releases saved it, which tests upgrade. original_classes.stet makes the classes for such data.
- proofs/found/ has the proofs that took a long search. Commit it when `stet prove` changes it.
- site/src/ is the page, which starts in app.stet. It uses Stet's look, sortable list, data table, tabs, dialogs, toasts and autosave. The chart is drawn by hand, since Stet has no part for one. A draft's class is picked with a plain select, since an editor has too few for a combobox. extra/undo was left out because "Undo my changes" just goes back to the order that the server has.

## Putting it online
Stet's pages are experimental, and `stet doc KNOWN.pages` lists their known bugs.

For a hosting service, run `stet release --verify --target x86_64-linux-gnu` and then `stet deploy docker`, which adds a Dockerfile and out/backup. Ship everything in out/, and give it these settings. `stet doc DEPLOY BACKUPS` has the rest.
- HOST=0.0.0.0 serves other machines, and PORT is 8080 by default. HOSTS lists the names that people call it by, separated by commas, such as notes.example.com or a router's nas.lan or nas.fritz.box. The server refuses any other, apart from an address or a local name such as localhost.
- STET_BEHIND_PROXY=https says that a proxy in front of it handles TLS. With no proxy, as on a local network, set it to `none`. Passwords and cookies then travel unencrypted.
- DATA is the folder that it saves in, which has to be on a disk that lasts. After the first start, set DATA_THERE=1, so that it won't start empty if that disk is missing. Back it up with `out/backup --from FOLDER --to NEW_FOLDER`, and never with cp. Do that before an upgrade, since a release without classes won't start on data that this one has opened.
- ADMIN_EMAIL and ADMIN_PASSWORD add an admin. Use an address that's yours, since its mail can reset the password. If no admin can sign in, a new address adds another.
- SMTP is the mail relay's HOST:PORT, and SMTP_LOGIN is user:password@HOST if it needs a login. MAIL_FROM is the sender's address, and SITE_URL is where a mail's links lead.
