# Graded on Your Listeners

A web app for a lab's reading group. The head divides a paper into parts, gives each to a student, and writes a few questions on it. Everyone answers before the meeting, listens to the talks, and answers again. Listeners then see their own gains. Presenters see how many wrong answers became right, how many right ones became wrong, and what to explain better. So that a score is fair, the head can mark that a student missed a talk, that a talk wasn't given, or that a question is struck. A talk that wasn't given can be carried over to another meeting, with its questions and key.

NOTES.md has the rules. Two limits are worth knowing.

A result is shown however few listeners it has. With one listener, or several who all answered alike, a presenter who knows who took part can tell what they answered. In the same way, their number of listeners can show that someone wasn't counted.

Earlier releases didn't save when a head was made a student. For someone who was last made one before the upgrade that began noting who could read each talk's key, and a talk that a meeting already had then, carrying it from there goes by the old rule: they sit out the new meeting exactly when they were noted as sitting out that one. So they may be shut out though they never could read the talk's key. Or they may answer though they could, if they were made a student after its meeting had closed and before talks could be carried over. A new talk that's planned after the upgrade never shuts them out, and nobody stops sitting out a meeting. Going back to an earlier release takes a backup from before the upgrade.

## Starting it

    ADMIN_EMAIL=you@example.com ADMIN_PASSWORD='a long password' stet run --watch

Open http://127.0.0.1:8081, sign in with those, and invite your students on the People screen. `stet run` prints each invitation's link in the terminal, and so does a built server with SMTP=log. The server also starts with no settings, but nobody can sign in until a head has been added this way. A head can make other heads, and any head can demote or disable another.

    stet prove     # proves the claims
    stet test      # runs the tests, which need Node 22.15 or later, and Chromium for a few of them
    stet accept    # records the saved types, after they change

## What's proved

The proofs are about what the server saves and sends, and only about calls that return. They take Stet's store and sign-in on trust, and say nothing of timing or of the page.

A meeting's *key* holds each question's *solution*, which is its right answer and explanation. A former head who *sits out* a meeting can't answer its questions.

For every change, including any kind that's added later (src/state.stet and src/validity.stet):
- Only a head can change a meeting, its key, or someone else's name.
- Nobody gets a name that someone else has, unless it was already theirs, or they're a head who is added at a start. Which names count as the same is only tested.
- A meeting goes through its stages in order, and only moves on if it has a part, and each part has a presenter and a question. It isn't published or opened while a presenter is disabled or is a head.
- However often a closed meeting's key changes, it keeps which choice was right at closing. A change before closing isn't recorded as a correction.
- Only a head can mark a missed talk or "Not given", or take that back, and only from opening until closing. A meeting doesn't close while a presenter is marked as missing their own talk, unless it wasn't given.
- Only a head can strike a question, and not before opening. However often a closed meeting's strikes change, it keeps which questions were struck at closing.
- Once a meeting has opened, it can't be deleted, its questions can't change, and it can't gain or lose a part, or leave one without a presenter. Once it has closed, its parts and presenters can't change at all.
- Each question belongs to just one part, and has a solution that's one of its choices. A reworded question gets a new version, so earlier answers to it don't count. A new release also checks the parts and solutions in the data that it finds, and won't start if they're wrong.
- First answers can be given or changed only during the first round, so they lock when the meeting opens. The same goes for second answers and the second round.
- A student answers only for themselves. Neither a head nor a student who is sitting out can answer, even by a request that began before their role changed, and nobody stops sitting a meeting out.

About names and stages (src/account.stet and src/planning.stet):
- The function that saves a name accepts it exactly when it's that person's already, or nobody's. No other name changes.
- A head's move to the next stage is refused only for the reasons above. So once a meeting has opened, a presenter's account can't hold it up. Closing first checks that the parts and marks are as the head saw them, and that check is only tested.
- The call that the page opens a meeting with only succeeds if the meeting has just the questions, at just the wordings, that the call names. That the page names those that the head was asked about, and that nothing else stops it, are only tested.

About writing questions (src/questions.stet):
- When a head adds or edits a question, the solution that they typed is saved in the key, and nowhere else. What students can read gets only the wording, and no other question or solution changes. A question keeps its version, and so its answers, unless its wording has changed.

About marks (src/attendance.stet, src/parts.stet and src/strikes.stet):
- Setting a mark or taking it back saves just that, and changes no answer, solution or other mark.
- From opening until closing, a head can mark any talk "Not given", or as missed by anyone on the meeting's list. Who is on that list, and that a strike is accepted, are only tested.
- In that time, taking back "Not given" is refused exactly when the talk is due at another meeting, or was given there.

About carrying a talk over (src/carrying.stet):
- It's accepted exactly when the talk is marked "Not given", the chosen meeting hasn't opened and doesn't have it, and every other meeting that has it has marked it "Not given" too. A refusal changes nothing.
- The copy is that meeting's last part, with the same title and pages. It has the same presenter exactly when they're still a student who isn't disabled. It has just the original's questions, in order, with the same wording, right answers and explanations, and no strike or correction is added.
- That meeting keeps its own parts, questions and solutions. Every answer, missed talk, other meeting and other key stays as it was, so no closed meeting's results change.
- Just those who are noted as having read this talk's key are added to the ones who sit the chosen meeting out. The copy has the same readers, and that meeting's other talks gain none.
- That everyone starts blank on the copy is only tested, since it rests on its questions' ids being new.

About answering (src/answers.stet and src/people.stet):
- A pick is accepted exactly when it's from a student who isn't sitting out, in the round that's open, for the question's present wording, and is one of its choices or "I don't know". So no mark refuses one. It's then saved, and no other answer changes, theirs or anyone's. A refused pick changes nothing. A student who asks for their picks gets the saved ones.
- A head who is made a student sits out every meeting that hasn't closed. Of the talks that could yet be carried over, they're noted as having read just those that then have a question at some meeting. Nothing changes for anyone else. The compiler checks that a role can't be changed by a way that skips this.
- That no other change disturbs those notes is only tested, by generated histories, and so is how they're filled in for an earlier release's meetings.

About results (src/figures.stet says what each figure has to be):
- A student gets a meeting's results exactly when it has closed. They're worked out from that meeting's key and saved answers, with each student who answered counted once, and first and second answers never swapped.
- An answer counts exactly when its student answered that question in both rounds, at its present wording, and neither presented nor missed the talk, the talk was given, and the question isn't struck.
- A presenter gets a report on each talk that they gave and no other. Of the answers that count, it says exactly how many became right, became wrong, stayed right and stayed wrong, for the talk and for each question. Its number of listeners and its counts for each choice are exact too.
- A listener's gains follow the same rule, and the answers that they review are their own, beside the saved key, on the talks that were given. Each says whether their first answer was to an earlier wording.
- A head's overview has those same figures for every given talk and every student who answered, and the room's total is the sum of the parts. A student's Progress has the right counts for every closed meeting at which they gave a talk, or had an answer that counts now or counted at closing.
- A question in a result names the choice that was right at closing, exactly when another is right now. It also says whether it's struck and why, and whether it was struck at closing.
- A question on a given talk counts as corrected if its right answer, or whether it's struck, differs from closing. A meeting's results, and both a student's and the lab's Progress, say how many it has. On every other question, each answer counts just as it did at closing.
- A score is within half a point of the true rise. A gain is never scored as a loss, nor a loss as a gain, and there's no score exactly when nothing counted.

About secrets (src/secrecy.stet, src/private_results.stet and src/withheld_key.stet). These cover all eight calls that a student can make, other than to sign in or out or to set a password, and compare refusals too:
- Until a meeting closes, neither its saved key and strikes, nor anyone else's answers and missed talks, make any difference to what a student is sent.
- After that, someone else's answers and missed talks only make a difference on the parts that the student presented. So they learn nothing of another presenter's result, beyond their own answers. A presenter's counts have no names, but with a single listener they are that person's answers.
- Even after closing, the solutions, explanations and strikes of a talk that wasn't given make no difference to what a student is sent. But once a copy has been given and its meeting has closed, students see the copy's key, which is the same unless a head has edited one of them.
- A draft is never in a student's list of meetings, and they can't open one (src/meetings.stet).

These proofs wouldn't catch a head's change that copied the key to where students can read it. That's ruled out only for adding or editing a question, setting a mark, and carrying a talk over.

The compiler checks that only eight functions can look inside a key, a sheet of answers or a student's missed talks: those that read a closed meeting, a student's own answers and own marks, a head's key, a head's count of answers and a head's view of the marks, and `State.rules` and `State.invariants`.

## What's checked as it runs

- Every change that makes someone a student is refused unless they sit out the meetings that haven't closed. This backs up the proof above.
- A head who is added at a start is added with a head's role, which is how the rule on names knows to let them off.
- A new part or question never gets an id that its meeting is using. A talk that's carried over keeps its part's id, and its questions get new ones. That a removed question's id never comes back rests on Stet's store.

## What's only tested

- That those eight calls are all of a student's. A test goes through the server's routes, and fails on any other that a student can use, unless it's listed as not being about meetings. That the listed ones give nothing away, and that nothing else shows that a draft exists or has been given a talk, what someone's address is, or that a presenter has been disabled, is tested by playing a scene twice with a different secret.
- That only heads can use the heads' queries, that their valid edits are accepted, and that those to a meeting's details and parts are saved as they were typed. That a deletion is stopped if it would take another head's new work, a closing if a part or one of its marks has changed since it was listed, and a strike if it would undo another head's. The limits on a strike's reason.
- Which names count as the same, that a refused invitation adds nobody and sends no mail, and which parts "Still to do" names.
- That a student is sent every published meeting with its saved questions, and that each figure has the right person's name beside it.
- The lab's standings over time, the order of a student's Progress, the counts of who has answered on a head's roster and a student's first screen, that a student is sent their own marks, and who may be given a part. Generated meetings compare the standings, the results and the talks that are carried over with a plain model.
- Everything on the page, including the advice, the shares of right answers and a student's totals over time. The tests read each score, table and drawing back, and compare it with figures that were worked out by hand.
- That what's typed on the key's screen shows on no other, by generated moves between screens, with reloads and outages. That the question before closing cuts nothing off, in Chromium at three widths. The reason that a student is given for an answer that doesn't count.
- That no request panics or gets a 500, by a search through generated requests.
- Lost and late requests, screens that are out of date, answers or a new question that race the meeting's opening, a mark that races its closing, people who ask for one name at once, heads who carry a talk over at once or as its new meeting opens, and a crash or a failing disk during an answer or a carrying over.

## Finding your way

- src/ is the server. Start with meeting.stet and state.stet for the data and its rules, access.stet for who may see what, and scoring.stet for the results. routes.stet lists the files that the page calls. figures.stet, saved_rows.stet, secrecy.stet, private_results.stet and withheld_key.stet are only for proofs.
- site/src/ is the page, which starts in app.stet. share/ has the types that both sides use.
- The page uses Stet's look, data_table, sortable, dialog, menus, tabs, toasts, avatar and icons. The counts for each choice are a bar chart and not a data_table, since they have nothing to sort or filter. The list for marking who missed a talk isn't one either, since its boxes have to wrap under each name on a phone. The questions before opening and closing are dialogs of their own, since `dialog.confirm` can't hold a list, or follow who hasn't finished. The meetings to carry a talk to are radio buttons, since there are only a few, and a select could fall to another if the picked one opened meanwhile. The charts are drawn by hand, as Stet has no part for them.

## Putting it online
Stet's pages are experimental. For a hosting service, run `stet release --verify --target x86_64-linux-gnu` and then `stet deploy docker`, which adds a Dockerfile and out/backup. Ship everything in out/, and give it these settings. `stet doc DEPLOY BACKUPS` has the rest.
- HOST=0.0.0.0 serves other machines, and PORT is 8080 by default. HOSTS lists the names that people call it by, separated by commas, such as notes.example.com or a router's nas.lan or nas.fritz.box. The server refuses any other, apart from an address or a local name such as localhost.
- STET_BEHIND_PROXY=https says that a proxy in front of it handles TLS. With no proxy, as on a local network, set it to `none`. Passwords and cookies then travel unencrypted.
- DATA is the folder that it saves in, which has to be on a disk that lasts. After the first start, set DATA_THERE=1, so that it won't start empty if that disk is missing. Back it up with `out/backup --from FOLDER --to NEW_FOLDER`, and never with cp.
- ADMIN_EMAIL and ADMIN_PASSWORD add a head. Use an address that's yours, since its mail can reset the password. If no head can sign in, a new address adds another.
- SMTP is the mail relay's HOST:PORT, and SMTP_LOGIN is user:password@HOST if it needs a login. MAIL_FROM is the sender's address, and SITE_URL is where a mail's links lead. Invitations and forgotten passwords go by mail, so nobody learns another's password.
