# Graded on Your Listeners

A web app for a lab's reading group. The head divides a paper into parts, gives each to a student, and writes a few questions on it. Everyone answers before the meeting, listens to the talks, and answers again. Listeners then see their own gains. Presenters see how many wrong answers became right, how many right ones became wrong, and what to explain better.

NOTES.md has the rules, and the questions that the brief left open.

## Starting it

    ADMIN_EMAIL=you@example.com ADMIN_PASSWORD='a long password' stet run --watch

Open http://127.0.0.1:8081, sign in with those, and invite your students on the People screen. `stet run` prints each invitation's link in the terminal, and so does a built server with SMTP=log. The server also starts with no settings, but nobody can sign in until a head has been added this way. A head can make other heads, and any head can demote or disable another.

    stet prove     # proves the claims
    stet test      # runs the tests, which need Node 22.15 or later, and Chromium for one of them
    stet accept    # records the saved types, after they change

## What's proved

For every mutation, including any that's added later (src/state.stet):
- Only a head can change a meeting or its key.
- A meeting goes through its stages in order. Once it has opened, it can't be deleted and its questions can't change. Once it has closed, nor can its parts or their presenters.
- First answers can be given or changed only during the first round, so they lock when the meeting opens. The same goes for second answers and the second round.
- A student answers only for themselves. Neither a head nor a student who is sitting out can answer. Making a former head sit out is only tested.

About results (src/scoring.stet):
- A part's four counts are exactly those of the listeners who answered each question in both rounds, at its present wording. The presenter's answers, and those of anyone who missed a round, make no difference. A listener's counts on a part follow the same rule. Gathering the answers and a part's questions, adding parts and meetings together, the percentages, the counts for each choice and the advice are only tested.

About secrets (src/secrecy.stet and src/access.stet):
- Until a meeting closes, its key makes no difference to what a student gets from any of the six calls that list or show meetings, save or show their answers, or show their results. That the other calls don't give it away is only tested.
- The one function that hands out everyone's answers does so exactly when the meeting has closed. Three others can look inside a key or answers: a head's reading of the key, a student's reading of their own answers, and a head's count of how many were answered. That each is used for just that is only tested.

The proofs take Stet's store and sign-in on trust.

## What's only tested

- A reworded question gets a new version, which discards its answers. The version is also checked on every change.
- A student can't see a draft, another student's answers or another presenter's result. The tests play a scene twice with a different secret, and compare all that the student is sent.
- Everything on the page. The tests read each score, table and drawing back, and compare it with figures that were worked out by hand.
- Lost and late requests, screens that are out of date, answers that race the meeting's opening, and a crash or a failing disk during an answer.

## Finding your way

- src/ is the server. Start with meeting.stet and state.stet for the data and its rules, access.stet for who may see what, and scoring.stet for the results. routes.stet lists the files that the page calls.
- site/src/ is the page, which starts in app.stet. share/ has the types that both sides use.
- The page uses Stet's look, data_table, sortable, dialog, menus, tabs, toasts, avatar and icons. The counts for each choice are a bar chart and not a data_table, since they have nothing to sort or filter. The charts are drawn by hand, as Stet has no part for them.

## Putting it online
Stet's pages are experimental. For a hosting service, run `stet release --verify --target x86_64-linux-gnu` and then `stet deploy docker`, which adds a Dockerfile and out/backup. Ship everything in out/, and give it these settings. `stet doc DEPLOY BACKUPS` has the rest.
- HOST=0.0.0.0 serves other machines, and PORT is 8080 by default. HOSTS lists the names that people call it by, separated by commas, such as notes.example.com or a router's nas.lan or nas.fritz.box. The server refuses any other, apart from an address or a local name such as localhost.
- STET_BEHIND_PROXY=https says that a proxy in front of it handles TLS. With no proxy, as on a local network, set it to `none`. Passwords and cookies then travel unencrypted.
- DATA is the folder that it saves in, which has to be on a disk that lasts. After the first start, set DATA_THERE=1, so that it won't start empty if that disk is missing. Back it up with `out/backup --from FOLDER --to NEW_FOLDER`, and never with cp.
- ADMIN_EMAIL and ADMIN_PASSWORD add a head. Use an address that's yours, since its mail can reset the password. If no head can sign in, a new address adds another.
- SMTP is the mail relay's HOST:PORT, and SMTP_LOGIN is user:password@HOST if it needs a login. MAIL_FROM is the sender's address, and SITE_URL is where a mail's links lead. Invitations and forgotten passwords go by mail, so nobody learns another's password.
