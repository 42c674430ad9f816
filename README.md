# Cut from the Bottom

This is a web app for teaching trainee reporters to put the important facts first, since newspaper stories are often shortened from the end.

An editor pastes in a story's paragraphs, rates each one in secret, and picks three secret word limits. The trainees in their class drag the shuffled paragraphs into order and hand in. When the editor closes the exercise, each trainee sees their story cut to all three lengths, a chart of importance against words, the most serious fact that they lost, and how their classmates did. The editor gets the class's marks, and can use the story again with another class.

## How a story is scored
A cut keeps whole paragraphs from the top, and stops at the first that doesn't fit. A paragraph is worth 1 point if it's Filler, 2 if it's Background, 3 if it's Useful, 4 if it's Major and 5 if it's Essential. It earns those points once for each of the three cuts that it survives, and the sum is the score.

Each score is shown beside a benchmark. That's the score of the order which puts the most important paragraphs first, and of equals the shortest. That order doesn't know the limits, so a trainee can beat it.

## Try it
1. Start the server from this folder.

       ADMIN_EMAIL=you@example.com ADMIN_PASSWORD=a-long-password stet run --watch

2. Open http://127.0.0.1:8081, and sign in with that address and password. You're an admin, which is an editor who also gives others their roles, under **People**.
3. Choose **New exercise**, and enter the headline "Mill fire". Paste these four lines under **Paragraphs**, and press **Create draft**.

       Two workers died overnight.
       Residents must leave now.
       Roads are shut.
       Ducks fled the pond today.

4. Rate them Essential, Essential, Useful and Filler. Set the limits to 3, 7 and 16, and press **Save and preview**.
5. Enter "Monday" as the name of a new class. Press **Create class**, **Open to the class** and **Open it**. Then follow the link to **its code**, and press **Show the code**.
6. To play a trainee, open the same address in a private window, and choose **Create an account**. Enter ann@example.com, the name Ann and a password such as another-long-password, and press **Join**. No mail is sent, so copy the code that the terminal prints, and press **Join** again.
7. As Ann, enter Monday's code under **Class code**, and press **Join class**. Open **Mill fire**, drag the paragraphs into the order Roads, Two, Ducks, Residents, and press **Hand in**.
8. As the editor, go to **Exercises** and open **Mill fire**. Press **Close and reveal**, and then **Close it**.

Ann's screen turns into her reveal, which shows a score of **25** and says "6 above the benchmark of 19." This is how those add up.

| Order | Cut to 3 words | Cut to 7 words | Cut to 16 words | Score |
|-|-|-|-|-|
| Ann's | Roads, for 3 points | Roads and Two, for 8 | All four, for 14 | 25 |
| The benchmark's | Nothing, since it leads with 4 words | One essential fact, for 5 | All four, for 14 | 19 |

NOTES.md has the rest of the rules.

## What's proved, and what's only tested
`stet prove` shows that the following hold for every input. The proofs are about calls that don't panic, and they assume that Stet's store works and that sign-in finds the right person.

- **Cuts and scores.** The cuts, the score and the benchmark's order are as described above. The most serious loss is chosen, and excused, as NOTES.md says. What each importance is worth is only tested.
- **Exercises.** Opening a draft, taking it back, using its story again and revealing it all keep each paragraph with its own importance and note. For a given random number, the shuffle doesn't depend on the typed order or the ratings. That it's fair, and that trainees are given those same paragraphs under the same letters, is only tested.
- **Handing in.** An order is saved, as it was sent, exactly when it has each paragraph once, the exercise is open, and you're a member of its class and not its editor. An editor can always close their exercise. The reveal then has exactly the versions that were handed in, under the names that their authors had at the close.
- **Classes and marks.** You can list and fetch exactly your own classes' exercises. Entering a code works exactly when it's current. Removing a member replaces the code and touches no order, and that the new code differs is checked on every call. The marks have every member who has an account and every closed exercise, with the same scores as the reveals. The order of their rows and columns is only tested.
- **Saved data.** No call, even one that's added later, can change an exercise's paragraphs or answers once it's opened. None can reopen a closed one, or change its orders or the names on them. Nor can one change someone else's draft, order, exercise or class, except that you can join a class, and that taking an exercise back discards the orders in progress. That joining needs the code is proved only for **Join class**, which is the one way in today.
- **Secrets.** No reply or refusal depends on a class that you neither edit nor belong to, unless you enter its code. None depends on what's in someone else's draft or order in progress, or, until the close, on the order that they handed in or the answers to their exercise. No change that you make copies any of those. Nothing that you fetch depends on the code of someone else's class.
- **Email addresses.** The reveal, the marks and the editor's roll of who has handed in never send a trainee an address. The reveal and the marks send an editor just those of people who have the same name.

The proofs stop at these points.
- **They don't cover the screens.** The page uses the proved cuts and scores, but what it gives them and what it draws are only tested. So it's only tested that a trainee's screen never calls an order saved or handed in when it isn't, and that a class's code folds away when it changes.
- **They don't cover how text is read,** such as how many words a paragraph has, or which names count as the same.
- **They skip the first step of some calls,** which draws a random number or fetches the accounts, and they trust what it passes on.
- **The secrets are proved only for the calls in src/secrecy/call_list.stet.** Those are all but the ones about accounts, and a new call has to be added by hand. The compiler stops any other call from reading answers, orders or drafts, but not from searching the codes. It isn't proved that a change never gives a code away, or never copies something else from another class, such as its paragraphs.
- **The rules for saved data are about changes.** They don't vouch for a backup or another release's data, and they let the upgrade to classes create classes and add their members.

Accounts and roles are only tested too. So are the upgrades, what saving a draft or renaming a class does, the scores in the list of exercises, whom the roll waits for, and that only the editor can tell who has handed in. The tests run the real page against the real server, through races, lost replies and crashes, and with the largest exercise. Some play a scene twice with different secrets, and check that an outsider is sent the same both times. One follows the example above.

`stet test` runs the tests, which need Node 22.15 or later and Chromium. .ci/run has the full gate.

## Known limits
- Every editor can load the sample story's answers. And if two exercises have the same story, someone who sees one's reveal knows the other's answers, and nothing warns of that.
- How long a reply takes, the time that each id begins with, and what's kept or shown in an editor's browser aren't treated as secrets.
- A trainee's moves that haven't been saved yet, as in an outage, may be lost if they reload or leave the screen.
- An editor's unsaved edits stay in their browser, and **Sign out** asks before it erases them. But **Sign in with it**, which is offered after a password has been set, erases them without asking.
- Editors are shown the addresses of people who have the same name, but names that only look alike count as different. So "Ann" with a Cyrillic А, or with an invisible character in it, gets no address. Turkish names that differ only in capitals, such as "Işık" and "IŞIK", may count as different too.
- A name's stacked accents are clipped so that they can't cover an address, but that has only been checked by eye.
- An admin can demote or disable any other admin.

## Finding your way
- share/ is used by both the server and the page, so anyone can read it. Its cutting.stet has the cut, the score, the benchmark, and the rules for naming and excusing a loss.
- src/ is the server. state.stet has the data, change_rules.stet says how it may change, access.stet says who may see it, and upgrades.stet brings older data up to date. An exercise passes through drafts.stet, opening.stet, versions.stet, desk.stet and results.stet. classes.stet has joining and removing, and marks.stet has the marks.
- src/secrecy/, src/access_spec.stet and the files that end in _proofs are only for the prover. proofs/found/ has the proofs that took a long search, so commit it when `stet prove` changes it.
- The files that end in .tests have the tests, and src/helpers/ has the people, stories and steps that they share.
- site/src/ is the page, which starts in app.stet. A trainee's screen is workbench.stet. It follows arranging.stet for what's been saved, sorting.stet for a paragraph that's held, and handing_in.stet for where a hand-in stands.

The page uses Stet's look, sortable list, data table, tabs, dialogs, toasts and autosave. The chart is drawn by hand, since Stet has no part for one. The question about removing a member is a dialog with markup, since `dialog.confirm` can't set a name apart. A draft's class is picked with a plain select, since an editor has too few for a combobox. extra/undo was left out because "Undo my changes" just goes back to the order that was handed in.

## Putting it online
Stet's pages are experimental, and `stet doc KNOWN.pages` lists their known bugs.

For a hosting service, run `stet release --verify --target x86_64-linux-gnu` and then `stet deploy docker`, which adds a Dockerfile and out/backup. Ship everything in out/, and give it these settings. `stet doc DEPLOY BACKUPS` has the rest.
- HOST=0.0.0.0 serves other machines, and PORT is 8080 by default. HOSTS lists the names that people call it by, separated by commas, such as notes.example.com or a router's nas.lan or nas.fritz.box. The server refuses any other, apart from an address or a local name such as localhost.
- STET_BEHIND_PROXY=https says that a proxy in front of it handles TLS. With no proxy, as on a local network, set it to `none`. Passwords and cookies then travel unencrypted.
- DATA is the folder that it saves in, which has to be on a disk that lasts. After the first start, set DATA_THERE=1, so that it won't start empty if that disk is missing. Back it up with `out/backup --from FOLDER --to NEW_FOLDER`, and never with cp. Do that before an upgrade, since a release from before classes won't start on data that this one has opened.
- ADMIN_EMAIL and ADMIN_PASSWORD add an admin. Use an address that's yours, since its mail can reset the password. If no admin can sign in, a new address adds another. Without them, a new server has no editor.
- SMTP is the mail relay's HOST:PORT, and SMTP_LOGIN is user:password@HOST if it needs a login. MAIL_FROM is the sender's address, and SITE_URL is where a mail's links lead.
