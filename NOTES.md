# Notes

## Open questions
There are none.

## Rules that must always hold

### Who may do what
- A **visitor** can sign in, and nothing else. People join only by a head's invitation.
- A **student** sees every meeting but a draft, and answers its questions while a round is open. Once the second round has closed, they see the key, their own gains as a listener, and the result of each part that they presented.
- A **head** invites people, writes meetings, assigns their parts, moves them from stage to stage, and sees the key. Once the second round has closed, they see everyone's results.

### People
- Nobody can take a name that someone else has, even if two people ask for it at once. The one exception is a head who is added at the server's start.
- A student sees nobody else's address.

### Meetings
- Only a head can change a meeting or its key.
- A meeting goes through its stages in order, and never goes back: draft, first round, talks, second round, closed.
- A meeting can't be published or opened while any presenter is disabled or is a head.
- Once the meeting has opened, its questions can't change, it can't be deleted, and it keeps the same parts, each with a presenter.
- Each question belongs to one part, and has a solution that's one of its choices.
- Once the second round has closed, nobody can change who presented a part.

### Answers
- My first answers lock when the meeting opens, and my second answers lock when the second round closes.
- A valid pick is saved, and leaves my other answers as they were.
- Nobody else can answer for me, or change what I answered.
- Nobody who could read a meeting's key answers its questions.
- My answer never counts for a wording that I didn't see.

### Results
- No student sees the key or any result before the second round closes. Until then, they can't tell that the key was corrected either.
- Nobody is shown a meeting's results under a right answer that has changed since closing without being told.
- A presenter's result counts only listeners who answered in both rounds.
- A presenter's own answers never count toward their result.
- No student is shown another student's answers by name, or another presenter's result.

## Other rules that a user would notice
- A change of name or an invitation is refused if anyone else has that name, whether a head or a student, and whether active, invited or disabled. A refused invitation adds nobody and sends no mail, and a withdrawn one frees its name.
- Names are the same if they differ only in capitals, in spaces at their ends, or in how many spaces lie between words. Accents count, however they were typed. Capitals pair as Unicode has them by default, so the Turkish İ and ı differ from i and I.
- People may keep or recapitalize their own name. Names that already clash stay until they're changed, and block nothing else.
- The head's list for choosing a presenter shows each address too, since names can still look alike.
- A question has two to six choices, of which one is right. Students can also answer "I don't know", which counts as a wrong answer.
- A score, or gain, is how far the share of right answers rose, in whole percentage points. If no answers count, there's no score, and not a zero. Totals over time add up the answers, and don't average the scores.
- Answers are counted question by question: one counts if the same person answered that question in the other round too. There's no attendance.
- A presenter is advised on each question that a listener had wrong afterward, beginning with those where the most right answers were lost.
- Each answer is saved as it's picked, and can be changed until its round ends. The second round starts blank.
- A presenter may answer the questions on their own part. Those answers don't count toward their gains as a listener either.
- A meeting can't be published or opened until it has a part, and each part has a presenter and a question.
- The head's "Still to do" names each part whose presenter is disabled or is a head. Students aren't told, and answering goes on meanwhile. A meeting that has already opened can go on to its close.
- A head can still add, reword and remove questions during the first round. Rewording a question or its choices discards the answers to it, and students answer it again.
- Deleting a question, a part or a meeting is stopped once if another head has changed a part or a question in it since it was shown. New answers don't stop it.
- A head can correct the key or its explanation at any time, even after closing. Results follow the key as it is now.
- Where a right answer differs from what it was at closing, every result that shows the question marks it "Corrected after closing", and names the choice that was right then. The meeting's results say at the top how many questions were corrected, and both Progress screens say so of each such meeting.
- Changing a right answer back removes the mark. Changing only the explanation, or correcting the key before closing, leaves none. For a meeting that closed before corrections were recorded, the key at that upgrade counts as the key at closing.
- A part can be given to another student until the second round closes. One student may present several parts, and a former head may present.
- The question before "Close and show results" lists each part with its presenter, and says that these can't change afterward. If another head changes a part meanwhile, the closing is stopped once.
- Heads see who has answered while a round is open, but no results, so a meeting's screen is safe to project. The key is on a screen of its own, and results open on a tab that names nobody. What a head projects is the head's choice.
- A student has finished a round once they've answered every question on the others' parts. Their first screen and the head's roster count just those, and their answer sheet counts every answer that's saved. A head may move on without waiting.
- A head who is made a student sits out every meeting that wasn't closed by then, for good. That includes an invited head who is invited again as a student.
- Only a student who is invited or active can be given a part, and an invitation can't be withdrawn from someone who has one.
- Someone whose account is disabled can't sign in. Their answers and talks still count.
- A meeting's day and time are those of the lab's own clock, with no time zone. They're only a plan: a head opens the meeting by hand.
