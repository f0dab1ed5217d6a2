# Notes

## Open questions
None.

## Rules that must always hold

### Who may do what
- A **visitor** can sign in, and nothing else. People join only by a head's invitation.
- A **student** sees every meeting but a draft, and answers its questions while a round is open. Once it has closed, they see the key of the talks that were given, their own gains as a listener, and the result of each part that they presented.
- Only a **head** invites people, changes a meeting or its key, sets a mark or carries a talk over. Heads see the key at any time, and everyone's results once the meeting has closed.
- Nobody can take a name that someone else has, even if two people ask for it at once. The one exception is a head who is added at the server's start.

### Meetings
- A meeting goes through its stages in order, and never goes back: draft, first round, talks, second round, closed. It *opens* when the talks begin.
- It only moves on if it has a part, and each part has a presenter and a question. It isn't published or opened while a presenter is disabled or is a head. It doesn't close while a presenter is marked as missing their own talk, unless that wasn't given.
- Each question belongs to one part, and has a solution that's one of its choices.
- Opening makes the first answers and the questions final. The meeting then can't be deleted, and keeps the same parts, each with a presenter.
- Closing makes the second answers, the parts, their presenters, the missed talks and "Not given" final. Only the key and the strikes can still change a result.

### Answers and results
- A valid pick is saved, and leaves every other answer as it was. Nobody can answer for someone else, or change what they answered.
- An answer never counts for a wording that its student didn't see.
- An answer counts exactly when its student answered that question in both rounds and neither presented nor missed the talk, the talk was given, and the question isn't struck. That goes for every score, count, piece of advice and total over time.
- No figure or right answer of a closed meeting differs from what it was at closing without its results saying so.

### Marks and carrying over
- There are three marks: a student missed a talk, a talk wasn't given, and a question is struck. None is set before opening, and none erases or refuses an answer, so taking one back restores the figures.
- A talk is carried over only if it's marked "Not given", and only to a meeting that hasn't opened. It's due at just one meeting at a time.
- A copy arrives whole, with exactly the original's questions and key, or nothing changes. Carrying over erases no answer, and changes no closed meeting's results.

### Sitting out
- Nobody answers a question whose key they could read. So a head who is made a student, even by being invited again as one, sits out every meeting that hasn't closed by then. They also sit out the whole of any meeting that a talk is later carried to, exactly when that talk had a question, at any meeting, when they were last made a student. Sitting out is for good, even if the copy is removed, and doesn't pass to that meeting's other talks. README.md gives one limit, on older data.

### Secrets
- Before closing, nobody sees a result, and no student sees the key or a strike, or can tell that either has changed.
- No student is shown anyone else's address, their answers by name, the talks that they missed, or their result as a presenter.
- No student is shown the key or the explanations of a talk that wasn't given. A copy that's given at another meeting shows its own key there.
- A head's screens may be projected. So before closing, a meeting's screen shows nothing of the key or of a strike, and nothing that's typed on the key's screen and left unsaved shows on another screen.

## Other rules that a user would notice

### People
- A name is taken whether its owner is a head or a student, and active, invited or disabled. An invitation that's refused for its name adds nobody and sends no mail, and a withdrawn one frees its name. People may keep or recapitalize their own name, even one that already clashes, and such a clash blocks nothing else.
- Names are the same if they differ only in capitals, in spaces at their ends, or in how many spaces lie between words. Accents count, however they were typed. Capitals pair as Unicode has them by default, so the Turkish İ and ı differ from i and I. Since names can still look alike, the list for choosing a presenter shows each address too.
- Someone whose account is disabled is signed out and can't sign in. Their answers and talks count, and the invitations that they sent go on working.

### Planning and moving on
- A part goes only to a student who is invited or active, and an invitation can't be withdrawn from someone who has one. One student may present several parts, and a former head may present.
- A meeting's day and time are those of the lab's own clock, with no time zone. They're only a plan, since a head moves the meeting on by hand.
- A head's "Still to do" names each part that keeps the meeting from being published, opened or closed. Other students aren't told that a presenter is disabled, is a head or missed their talk, and answering goes on meanwhile.
- The questions before opening and closing name who hasn't finished, and a head may go on without them. The one before closing also lists each part with its presenter, who missed it and whether it wasn't given, all in full on any screen, and says that these can't change afterward.
- A head is stopped once, and told so, if another head has changed what they were deciding on since it was shown. New answers never stop them. What counts is:
  - for opening, a question that was added, removed or reworded;
  - for closing, a part, a missed talk or "Not given";
  - for deleting a question, a part or a meeting, a part or a question in it;
  - for striking, rewording a reason or restoring, that strike.

### Answering
- A question has two to six choices, of which one is right. Students can also answer "I don't know", which counts as a wrong answer.
- Each answer is saved as it's picked, and can be changed until its round ends. The second round starts blank.
- A head can add, reword and remove questions during the first round. Rewording a question or its choices discards the answers to it, and students answer it again.
- A student may answer on their own part, or on a talk that they missed. They've finished a round once they've answered every question on the others' parts, struck or not, leaving out in the second round the talks that they missed or that weren't given. Their first screen and the head's roster count just those, and their answer sheet counts every saved answer that's on it.

### Marks
- A head marks on the meeting's screen that a student missed one talk, or all of them in one step. Everyone unmarked is present, and marks stay when a part changes hands. Any current student can be marked, and so can anyone else who presents at that meeting, answered in its first round or has been marked at it. A mark on someone whose invitation is withdrawn is no longer listed.
- A student sees the talks that they're marked as missing at once, on the meeting's screen and their first screen. Their results show those talks' keys.
- A talk that's marked "Not given" says so in the running order and the results, and its questions are left out of the second round's sheet and of all results. It isn't a talk on either Progress screen, or among a student's parts on their first screen.
- A head strikes or restores a question on the key's screen, with a reason of 1 to 200 characters that isn't blank. Results show a struck question with its key and the student's own answers, labeled "Struck" with the reason, and with no counts or advice. A talk whose questions are all struck has no score, but is still a talk.

### Carrying a talk over
- On the key's screen, a talk that's marked "Not given" has a button, "Carry over", even before its meeting has closed. The head picks from the meetings that haven't opened, listed by title and day, earliest first, with none picked to begin with. If there's none, they're told to plan one.
- The copy is that meeting's last part, with the same title and pages, and the same presenter if they can still be given a part, or else none. Its questions are in order, and as they then are at the meeting that it's carried from, with no answers, marks or corrections. Editing the copy or the original leaves the other alone.
- While a talk is due or has been given at another meeting, it can't be carried over again, the key's screen links to that meeting in place of the button, and "Not given" can't be taken back. Removing it there, deleting that meeting or marking it "Not given" there frees the talk.

### Results
- A score, or gain, is how far the share of right answers rose, in whole percentage points. If no answers count, there's no score, and not a zero. Totals over time add up the answers, and don't average the scores.
- A presenter is advised on each question that a listener had wrong afterward, beginning with those where the most right answers were lost.
- Results say why an answer doesn't count, by the first of these that's true: "your part", "missed this talk", "struck", "reworded after you answered" and "skipped a round". The fourth is for someone who answered in both rounds, but whose first answer was to an earlier wording. If that was on another's part, they aren't told that they didn't answer in both rounds.
- Results follow the key and the strikes as they are now. A question on a given talk is *corrected* while its right answer, or whether it's struck, differs from closing, so a new explanation or reason is no correction. Wherever a result shows it, it's labeled "Corrected after closing", with the choice that was right then, or "Struck after closing" or "Restored after closing", or both kinds. The results' top and both Progress screens say how many questions were corrected, counting each once, and the meeting stays in a listener's Progress even if strikes have left them no score. For a meeting that closed before corrections were recorded, the key at that upgrade counts as the key at closing.

### The projector
- Until closing, a head's view of a meeting shows who has answered, and can show who missed a talk. The key and the strikes are on a screen of their own, and results open on a tab that names nobody.
- Unsaved text on the key's screen is lost if a head leaves or reloads it. They're warned that it may not have been saved, in words that don't quote it, and a save that fails says so on whichever screen they've gone to. Once a tab has been at a key's screen, it quotes no lost typing from any screen until it's reloaded.
