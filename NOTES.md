# Notes

## Open questions
None.

## Rules that must always hold

### Who may do what
- A **visitor** can sign in, and nothing else. People join only by a head's invitation.
- A **student** sees every meeting but a draft, and answers its questions while a round is open. Once the second round has closed, they see the key of the talks that were given, their own gains as a listener, and the result of each part that they presented.
- A **head** invites people, writes meetings, assigns their parts, moves them from stage to stage, sets their marks, and sees the key. Once the second round has closed, they see everyone's results.

### People
- Nobody can take a name that someone else has, even if two people ask for it at once. The one exception is a head who is added at the server's start.
- A student sees nobody else's address.

### Meetings
- Only a head can change a meeting or its key.
- A meeting goes through its stages in order, and never goes back: draft, first round, talks, second round, closed.
- A meeting can't be published or opened while any presenter is disabled or is a head.
- Once the meeting has opened, its questions can't change, it can't be deleted, and it keeps the same parts, each with a presenter.
- Each question belongs to one part, and has a solution that's one of its choices.
- Once the second round has closed, nobody can change who presented a part.

### The projector
- Before closing, a meeting's screen shows nothing of the key or of a strike, whether that's saved or not.
- Nothing that's typed on the key's screen and left unsaved shows on another screen.

### Marks
There are three: a student missed a talk, a talk wasn't given, and a question is struck.
- Only a head can set a mark or take one back, and only once the meeting has opened.
- Missed talks and "Not given" are final at closing. A question can be struck or restored even afterward.
- A meeting can't close while a presenter is marked as missing their own talk, unless it wasn't given.
- No mark erases or refuses an answer, so taking one back restores the figures.
- No student is told who else missed a talk, the key or explanations of a talk that wasn't given, or, before closing, anything of a strike. A copy that's given at another meeting shows its own key in that meeting's results.

### Carrying a talk over
- Only a head can carry a talk over, only one that's marked "Not given", and only to a meeting that hasn't opened.
- A copy arrives whole, with exactly the original's questions and key, or nothing changes.
- Carrying a talk over changes no closed meeting's results, and erases no answer.
- A talk is due at only one meeting at a time.
- Carrying a talk over shuts out nobody who couldn't read that talk's key, apart from the limit on older data in README.md.

### Answers
- My first answers lock when the meeting opens, and my second answers lock when the second round closes.
- A valid pick is saved, and leaves my other answers as they were.
- Nobody else can answer for me, or change what I answered.
- Nobody answers a question whose key they could read, apart from that same limit.
- My answer never counts for a wording that I didn't see.

### Results
- No student sees the key or any result before the second round closes. Until then, they can't tell that the key was corrected either.
- No figure of a closed meeting differs from what it was at closing without its results saying so. Nobody is shown a right answer that has changed since then without being told.
- An answer counts exactly when its student answered that question in both rounds and neither presented nor missed the talk, the talk was given, and the question isn't struck. That goes for every score, count, piece of advice and total over time.
- No student is shown another student's answers by name, or another presenter's result.

## Other rules that a user would notice
- A change of name or an invitation is refused if anyone else has that name, whether a head or a student, and whether active, invited or disabled. A refused invitation adds nobody and sends no mail, and a withdrawn one frees its name.
- Names are the same if they differ only in capitals, in spaces at their ends, or in how many spaces lie between words. Accents count, however they were typed. Capitals pair as Unicode has them by default, so the Turkish İ and ı differ from i and I.
- People may keep or recapitalize their own name. Names that already clash stay until they're changed, and block nothing else.
- The head's list for choosing a presenter shows each address too, since names can still look alike.
- A question has two to six choices, of which one is right. Students can also answer "I don't know", which counts as a wrong answer.
- A score, or gain, is how far the share of right answers rose, in whole percentage points. If no answers count, there's no score, and not a zero. Totals over time add up the answers, and don't average the scores.
- A head marks on the meeting's screen that a student missed one talk, or all of them in one step. Everyone unmarked is present. Any current student can be marked, and so can anyone else who presents at that meeting, answered in its first round or has been marked at it. A mark on someone whose invitation is withdrawn is no longer listed.
- A student sees their own marks at once, on the meeting's screen and their first screen. They may still answer on a talk that they missed. Their results say "Not counted: missed this talk", and show its key.
- Marks stay when a part changes hands. From opening on, "Still to do" names each given talk whose presenter is marked as missing it. That stops only the closing, and not the second round.
- A talk that's marked "Not given" says so in the running order and the results, and its questions are left out of the second round's sheet and of all results. It isn't a talk on either Progress screen, or among a student's parts on their first screen. Changing its key or striking its questions isn't a correction.
- On the key's screen, a talk that's marked "Not given" has a button, "Carry over", even before its meeting has closed. The head picks from the meetings that haven't opened, listed by title and day, earliest first, with none picked to begin with. If there's none, they're told to plan one.
- The copy is that meeting's last part, with the same title and pages, and the same presenter if they can still be given a part, or else none. It has the questions in order, with their choices, right answers and explanations as they are then. No answers, marks or corrections come with it. It's then an ordinary part, and editing it or the original leaves the other alone.
- The first meeting still shows the talk as "Not given", and leaves it out of its results. Its key's screen links to the meeting that has the copy, in place of the button.
- While a copy is due or has been given, the talk can't be carried over again, and its "Not given" can't be taken back. Removing the copy, deleting its meeting or marking it "Not given" frees the talk.
- A head strikes or restores a question on the key's screen. Striking needs a reason of 1 to 200 characters that isn't blank. Striking, rewording a reason or restoring is stopped once if another head has changed that strike since it was shown.
- A struck question is still asked, and needed to finish a round. Results show it with its key and the student's own answers, marked "Struck" with the reason, and with no counts or advice. A talk whose questions are all struck has no score, but is still a talk.
- A presenter is advised on each question that a listener had wrong afterward, beginning with those where the most right answers were lost.
- Each answer is saved as it's picked, and can be changed until its round ends. The second round starts blank.
- A presenter may answer the questions on their own part. Those answers don't count toward their gains as a listener either.
- A meeting can't be published or opened until it has a part, and each part has a presenter and a question.
- The head's "Still to do" names each part whose presenter is disabled or is a head. Students aren't told, and answering goes on meanwhile. A meeting that has already opened can go on to its close.
- A head can still add, reword and remove questions during the first round. Rewording a question or its choices discards the answers to it, and students answer it again.
- Results say why an answer doesn't count, by the first of these that's true: "your part", "missed this talk", "struck", "reworded after you answered" and "skipped a round". The fourth is for someone who answered in both rounds, but whose first answer was to an earlier wording. If that was on another's part, they aren't told that they didn't answer in both rounds.
- Deleting a question, a part or a meeting is stopped once if another head has changed a part or a question in it since it was shown. New answers don't stop it.
- A head can correct the key or its explanation at any time, even after closing. Results follow the key as it is now.
- Where a right answer differs from what it was at closing, every result that shows the question marks it "Corrected after closing", and names the choice that was right then. The meeting's results say at the top how many questions were corrected, and both Progress screens say so of each such meeting.
- A question that's struck now and wasn't at closing is marked "Struck after closing", and the reverse is "Restored after closing". Either counts among the corrected questions, and only once if its key has changed too. Putting it back as it was at closing removes that, and rewording a reason isn't a correction.
- If strikes after closing leave a listener with no answer that counts, the meeting stays in their Progress, with no score, so that it can say it was corrected.
- Changing a right answer back removes the mark. Changing only the explanation, or correcting the key before closing, leaves none. For a meeting that closed before corrections were recorded, the key at that upgrade counts as the key at closing.
- A part can be given to another student until the second round closes. One student may present several parts, and a former head may present.
- The question before "Open the meeting" names who hasn't finished. If the meeting has gained, lost or reworded a question since the head was asked, the opening is stopped once, and they're told so. Answers, the key, presenters and the order of the talks don't stop it.
- The question before "Close and show results" lists each part with its presenter, who missed it and whether it wasn't given, all in full on any screen, and says that these can't change afterward. If another head changes a part or one of those marks meanwhile, the closing is stopped once.
- Heads see who has answered while a round is open, but no results, so a meeting's screen is safe to project. The key and the strikes are on a screen of their own, and results open on a tab that names nobody. A head's screen can show who missed a talk, and what a head projects is the head's choice.
- Unsaved text on the key's screen is lost if a head leaves or reloads it. They're warned that it may not have been saved, in words that don't quote it, and a save that fails says so on whichever screen they've gone to. Once a tab has been at a key's screen, it quotes no lost typing from any screen until it's reloaded.
- A student has finished a round once they've answered every question on the others' parts, leaving out in the second round the talks that they missed or that weren't given. Their first screen and the head's roster count just those, and their answer sheet counts every saved answer that's on it. A head may move on without waiting.
- A head who is made a student sits out every meeting that wasn't closed by then, for good. That includes an invited head who is invited again as a student.
- They also sit out the whole of any meeting that a talk is later carried to, exactly when that talk had a question, at any meeting, at the moment when they were last made a student. That lasts even if the copy is removed, and doesn't pass to that meeting's other talks.
- Only a student who is invited or active can be given a part, and an invitation can't be withdrawn from someone who has one.
- Someone whose account is disabled can't sign in. Their answers and talks still count.
- A meeting's day and time are those of the lab's own clock, with no time zone. They're only a plan: a head opens the meeting by hand.
