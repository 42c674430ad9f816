# Cut from the Bottom

A classroom exercise for trainee reporters. An editor pastes in a story's paragraphs, rates each in secret, and picks three secret word limits. Trainees drag the shuffled paragraphs into order and hand in. When the editor closes the exercise, everyone sees their story cut to all three lengths, a chart of importance against words, the most serious fact that they lost, and how their classmates did.

    ADMIN_EMAIL=you@example.com ADMIN_PASSWORD=a-long-password stet run --watch

Open http://127.0.0.1:8081, sign in with those, and choose **New exercise**, then **Use a sample story**. To play a trainee, create an account in a private window. The code to join is printed in the terminal. The server also starts with no settings, but then has no editor.

An admin makes others editors under **People**, and can demote or disable any other admin. NOTES.md has the rules.

## What's proved
`stet prove` shows these for every input. Those about saved data hold for every mutation, and assume that Stet's store works.
- A cut keeps whole paragraphs from the top, stays within its limit, and stops only at a paragraph that doesn't fit. More room never keeps less.
- No paragraph lost in a cut is more important than the one that's named as its most serious loss.
- The benchmark has every paragraph, with the most important first.
- A version's most serious loss is excused exactly when, at all three lengths, it printed as many facts of that importance or higher as the benchmark did. A version that lost nothing isn't excused, and nor is one that lost such a fact at a length where the benchmark printed them all. Showing "No shame in that" for an excused loss is only tested.
- Only its editor closes an exercise, and it never reopens. Its paragraphs and answer key never change, and it can only be taken back while it's open and nobody has handed in.
- No order is added, changed or removed once its exercise is closed.
- Only you can save your order, it has each paragraph exactly once, and an editor has none in their own exercise.
- Only an editor or an admin opens an exercise or saves a draft, and only its author changes a draft.
- Answer keys, drafts and orders can only be opened by the store's rules and three functions in src/access.stet. One gives a row just to its owner, one gives a key just to its owner until the close, and one gives no versions until the close.

## What's only tested
- That each query asks those functions about the right person and exercise. For this, scenes are played twice with different secrets, and everything that an outsider is sent has to match.
- Counting words, shuffling, keeping each rating with its paragraph, breaking ties, and the scores.
- That a loss is never excused if lesser paragraphs took the room that such a fact needed. This is tried on generated stories.
- That a valid order is saved, and that it survives races, lost replies and crashes.
- Everything on the screens. Page tests read back the cuts, the chart and the tables, and compare them with answers worked out by hand.

`stet test` runs the tests, which need Node 22.15 or later and Chromium. .ci/run has the full gate.

## Finding your way
- share/cutting.stet has the cut, the score and the rule for excusing a loss. share/ is used by both sides, so anyone can read it.
- src/ is the server. state.stet has the data, change_rules.stet says how it may change, and access.stet says who may see it. An exercise passes through drafts, opening, versions, desk and results.stet.
- site/src/ is the page, which starts in app.stet. It uses Stet's look, sortable list, data table, tabs, dialogs and toasts. The chart is drawn by hand, since Stet has no part for one. extra/undo was left out because "Undo my changes" just goes back to the order that the server has.

## Putting it online
Stet's pages are experimental, and `stet doc KNOWN.pages` lists their known bugs.

For a hosting service, run `stet release --verify --target x86_64-linux-gnu` and then `stet deploy docker`, which adds a Dockerfile and out/backup. Ship everything in out/, and give it these settings. `stet doc DEPLOY BACKUPS` has the rest.
- HOST=0.0.0.0 serves other machines, and PORT is 8080 by default. HOSTS lists the names that people call it by, separated by commas, such as notes.example.com or a router's nas.lan or nas.fritz.box. The server refuses any other, apart from an address or a local name such as localhost.
- STET_BEHIND_PROXY=https says that a proxy in front of it handles TLS. With no proxy, as on a local network, set it to `none`. Passwords and cookies then travel unencrypted.
- DATA is the folder that it saves in, which has to be on a disk that lasts. After the first start, set DATA_THERE=1, so that it won't start empty if that disk is missing. Back it up with `out/backup --from FOLDER --to NEW_FOLDER`, and never with cp.
- ADMIN_EMAIL and ADMIN_PASSWORD add an admin. Use an address that's yours, since its mail can reset the password. If no admin can sign in, a new address adds another.
- SMTP is the mail relay's HOST:PORT, and SMTP_LOGIN is user:password@HOST if it needs a login. MAIL_FROM is the sender's address, and SITE_URL is where a mail's links lead.
