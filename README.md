# Graded on Your Listeners

This is a web app for a lab's reading group, which scores each presenter by how much their listeners learned.

The head of the lab divides a paper into parts, gives each part to a student, and writes a few questions on it. Their right answers and explanations are the meeting's *key*. Everyone answers before the meeting, listens to the talks, and answers again. Listeners then see their own gains. Presenters see how many wrong answers became right, how many right ones became wrong, and what to explain better.

So that a score is fair, the head can mark that a student missed a talk, that a talk wasn't given, or that a question is struck. A talk that wasn't given can be carried over to another meeting. A former head who could read a meeting's key *sits it out*, and can't answer its questions. NOTES.md has all of the rules.

## Running a meeting

Start the server from this folder. The two settings add the first head, and without one nobody can sign in.

    ADMIN_EMAIL=you@example.com ADMIN_PASSWORD='a long password' stet run

It saves in data/, and prints each mail in the terminal instead of sending it. In this example you play the head, and two students as well.

1. Open http://127.0.0.1:8080, and sign in with that address and password.
2. Under **People**, press **Invite someone**, and invite Ann at ann@example.com. Do the same for Bo at bo@example.com. The terminal prints a link for each of them, on the lines that say `mail:`.
3. Under **Meetings**, press **New meeting**. Call it "Vortices", give it any day and time, and press **Start the draft**.
4. Press **Add a part**. Call it "Theory", choose Ann as its presenter, and press **Add part**.
5. Press **Add a question**. Ask "How much flux does a vortex carry?", with the choices "h/e", "h/2e" and "2h/e". Select the circle beside "h/2e", which is right, and press **Add question**.
6. Press **Publish**, which starts the first round, and then **Go to the meeting**. Each move to a new stage asks first, so answer **Yes, go on**.
7. Open Bo's link in a private window, choose a password, and sign in as Bo. Press **Answer the questions**, and pick "h/e", which is wrong. It's saved at once.
8. As the head, press **Open the meeting**, which locks the first answers. This is when Ann would give her talk. Then press **Start the second round**.
9. Bo's screen now asks the question again. Pick "h/2e".
10. As the head, press **Close and show results**.
11. Open Ann's link in the private window, choose a password, sign in as Ann, and open **Vortices**.

Ann's result as a presenter is **+100**. Her listeners had 0 of 1 right before her talk and 1 of 1 right after it, so the share of right answers rose by 100 percentage points.

## Limits

- A result is shown however few listeners it has. With one listener, or several who all answered alike, a presenter who knows who took part can tell what they answered. In the same way, their number of listeners can show that someone wasn't counted.
- If a head leaves the key's screen while a save is stuck offline, that screen stays up for about 30 seconds, though the address has already changed. So look before you switch the projector on.
- Earlier releases didn't save when a head was made a student. This matters only for someone who was last made one before the upgrade that began noting who could read each talk's key, and for a talk that a meeting already had then. If that talk is carried over from there, they sit out the new meeting exactly when they sat out the old one. So they may be shut out though they never could read its key. Or they may answer though they could, if they were made a student after its meeting had closed and before talks could be carried over. A talk that's planned after the upgrade never shuts them out. Going back to a release from before that upgrade takes a backup from before it.

## What's proved

The proofs are about what the server saves and sends, in calls that return. They take Stet's store and sign-in on trust, and say nothing of timing or of the page.

**No change can break these rules,** even a kind of change that's added later. Only a head changes a meeting, its key, a mark or someone else's name, and nobody takes a name that's in use, except a head who is added at a start. A meeting goes through its stages in order, and only moves on when its parts and presenters are ready. What opening and closing make final stays so. A student answers only for themselves, and only in the round that's open. Neither a head nor a student who is sitting out can answer.

**Answers are saved as they were given.** A valid pick is always accepted and changes no other answer, and an answer to an earlier wording never counts.

**A meeting's results are exact.** An answer counts just when its student answered in both rounds and neither presented nor missed the talk, the talk was given, and the question isn't struck. Every count in a student's results, a student's Progress and a head's view of one meeting follows that rule, and a score is within half a point of the true rise. A question on a given talk whose right answer or strike has changed since closing is reported as corrected.

**Secrets are kept.** This covers the eight calls that a student can make, other than to sign in or out or to set a password.
- Until a meeting closes, its saved key, its strikes, and other people's answers and missed talks make no difference to what a student is sent.
- After that, other people's answers and missed talks only make a difference on the parts that the student presented. The key of a talk that wasn't given makes none, though a copy that's given elsewhere shows its own.
- A student can't list or open a draft.

Those proofs wouldn't catch a head's change that copied the key to where students can read it. That's ruled out only for adding or editing a question, setting a mark and carrying a talk over.

**A head's main steps do what they should.** A move to the next stage is accepted whenever the meeting is ready for it, apart from the checks that it's still as the head saw it. The page's call to open a meeting only succeeds if it names the questions as they are. Adding or editing a question, or setting a mark, saves just that. Carrying a talk over adds an exact copy, changes no answer or closed meeting, and shuts out just those who are noted as having read its key. A head who is made a student sits out every meeting that hasn't closed, and of the talks that could yet be carried over, is noted as having read just those that have a question.

The compiler also checks that only eight listed functions can look inside a key, a sheet of answers or a student's missed talks. A few things are checked as the server runs instead, such as that a new part or question doesn't get an id that's in use.

## What's only tested

- Everything on the page is only tested, including the advice, the totals over time, the reason why an answer doesn't count, and that the key stays off a projected screen. The tests read the figures back, and compare them with ones that were worked out by hand. One test follows the example above.
- Tests check that those eight calls are all that a student can make, that only heads can use the heads' queries, and that nothing else gives away a draft, an address or a disabled presenter.
- The lab's standings, the counts of who has answered, the name beside each figure, "Still to do", which names count as the same, and who may be marked or given a part are only tested. So is that a head's other edits are accepted and saved as they were typed.
- Tests check that a head is stopped from opening, closing, deleting or striking just when another has changed what they were shown.
- Generated meetings are compared with plain models. They test that a copy starts with no answers, and that no other change disturbs the notes of who has read a key. The upgrade that fills those notes in has a test of its own.
- Scenes try lost and late requests, people who act at once, crashes and a failing disk. A search through generated requests looks for any that panics or gets a 500.

## Working on it

    stet run --watch   # with the settings above, serves the page on port 8081 and follows your edits
    stet test          # runs the tests, which need Node 22.15 or later, and Chromium for a few of them
    stet prove         # proves the claims
    stet accept        # records the saved types, after they change

The server is in src/. Start with meeting.stet and state.stet for the data, rules/ for what every change has to pass, access.stet for who may see what, scoring.stet for the results, and sitting_out.stet for former heads. routes.stet lists the files that the page calls. figures.stet, saved_rows.stet, secrecy.stet, private_results.stet and withheld_key.stet are only for proofs. The page is in site/src/, and starts in app.stet. share/ has the types that both sides use, and AGENTS.md says what to watch for when you change something.

The page uses Stet's look, data_table, sortable, dialog, menus, tabs, toasts, avatar and icons. It leaves Stet's parts in these places.
- The counts for each choice are a bar chart and not a data_table, since they have nothing to sort or filter. The charts are drawn by hand, as Stet has no part for them.
- The list for marking who missed a talk isn't a data_table either, since its boxes have to wrap under each name on a phone.
- The question before opening or closing is a dialog of its own, since `dialog.confirm` can't hold a list, or follow who hasn't finished.
- The meetings to carry a talk to are radio buttons, since there are only a few, and a select could fall to another if the picked one opened meanwhile.

## Putting it online

Stet's pages are experimental. For a hosting service, run `stet release --verify --target x86_64-linux-gnu` and then `stet deploy docker`, which adds a Dockerfile and out/backup. Ship everything in out/, and give it these settings. `stet doc DEPLOY BACKUPS` has the rest.
- HOST=0.0.0.0 serves other machines, and PORT is 8080 by default. HOSTS lists the names that people call it by, separated by commas, such as notes.example.com or a router's nas.lan or nas.fritz.box. The server refuses any other, apart from an address or a local name such as localhost.
- STET_BEHIND_PROXY=https says that a proxy in front of it handles TLS. With no proxy, as on a local network, set it to `none`. Passwords and cookies then travel unencrypted.
- DATA is the folder that it saves in, which has to be on a disk that lasts. After the first start, set DATA_THERE=1, so that it won't start empty if that disk is missing. Back it up with `out/backup --from FOLDER --to NEW_FOLDER`, and never with cp.
- ADMIN_EMAIL and ADMIN_PASSWORD add a head. Use an address that's yours, since its mail can reset the password. If no head can sign in, a new address adds another. A head can make other heads, and demote or disable any other.
- SMTP is the mail relay's HOST:PORT, and SMTP_LOGIN is user:password@HOST if it needs a login. MAIL_FROM is the sender's address, and SITE_URL is where a mail's links lead. Invitations and forgotten passwords go by mail, so nobody learns another's password. On your own machine, SMTP=log prints them instead.
