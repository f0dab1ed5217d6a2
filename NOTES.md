# Notes

## Open questions
The brief doesn't settle these. Each says what the app does for now. In the first four, what's allowed can do harm, so please decide those before a release.

1. **Should a result with very few listeners be withheld?** It isn't. With one listener, the presenter's counts are that person's answers, and a presenter who knows who took part can put a name to them. So can one whose listeners all answered alike. The alternative is to show the counts for each choice only above some number of listeners.
2. **May a part change hands once its talk has been given?** Yes, until the second round closes, so that a head can record a stand-in late. The app can't tell who really spoke. If the record is wrong, the speaker's own answers count toward the talk, someone else gets its result, and that can't be mended after closing. The alternative is to fix the presenters when the second round starts, or to let a head correct them after closing.
3. **Should students be told when a closed meeting's key is corrected?** They aren't. Their scores just change, and no screen shows the earlier key or who changed it. The alternative is a notice on the results, or a key that locks at closing.
4. **May a student choose any name?** Yes, even another student's. Results, the roster and the list of presenters show only names, so a head could credit a score, or give a part, to the wrong person. Only the People screen shows addresses. The alternative is unique names, or names that only a head can change.
5. **Who may be a presenter?** A former head can be given a part of a meeting whose key they could read, and so could teach to the questions. A presenter who is later disabled or made a head keeps their part, and the meeting can open like that. The alternative is to ask for another presenter in both cases.
6. **What if a listener answers only some questions in a round?** They're counted question by question: an answer counts if the same person answered the same question in the other round too.
7. **What about someone who missed the talks?** The app takes no attendance. If they answer in both rounds, they count as a listener.
8. **Does the meeting open at its planned time?** No. Meetings start late, so the day and time are only a plan, and a head opens the meeting and closes the second round by hand.
9. **May students see each other's results?** No. Each sees only their own, and heads see everyone's. A presenter gets counts and no names. If a head projects the whole room's results, students see how each weak question went, and for a meeting of one part, that's its presenter's result.
10. **Does "everyone answers" include the head?** No, since heads can read the key.

## Rules that must always hold

### Who may do what
- A **visitor** can sign in, and nothing else. People join only by a head's invitation.
- A **student** sees every meeting but a draft, and answers its questions while a round is open. Once the second round has closed, they see the key, their own gains as a listener, and the result of each part that they presented.
- A **head** invites people, writes meetings, assigns their parts, moves them from stage to stage, and sees the key. Once the second round has closed, they see everyone's results.

### Meetings
- Only a head can change a meeting or its key.
- A meeting goes through its stages in order, and never goes back: draft, first round, talks, second round, closed.
- Once the meeting has opened, its questions can't change, it can't be deleted, and it keeps the same parts, each with a presenter.
- Each question belongs to one part, and has a solution that's one of its choices.
- Once the second round has closed, nobody can change who presented a part.

### Answers
- My first answers lock when the meeting opens, and my second answers lock when the second round closes.
- A valid pick is saved, and leaves my other answers as they were.
- Nobody else can answer for me, or change what I answered.
- Nobody who could read a meeting's key answers its questions.
- My answer never counts for a wording that I didn't see.

### Results
- No student sees the key or any result before the second round closes.
- A presenter's result counts only listeners who answered in both rounds.
- A presenter's own answers never count toward their result.
- No student is shown another student's answers by name, or another presenter's result.

## Other rules that a user would notice
- A question has two to six choices, of which one is right. Students can also answer "I don't know", which counts as a wrong answer.
- A score, or gain, is how far the share of right answers rose, in whole percentage points. If no answers count, there's no score, and not a zero. Totals over time add up the answers, and don't average the scores.
- A presenter is advised on each question that a listener had wrong afterward, beginning with those where the most right answers were lost.
- Each answer is saved as it's picked, and can be changed until its round ends. The second round starts blank.
- A presenter may answer the questions on their own part. Those answers don't count toward their gains as a listener either.
- A meeting can't be published or opened until it has a part, and each part has a presenter and a question.
- A head can still add, reword and remove questions during the first round. Rewording a question or its choices discards the answers to it, and students answer it again.
- Deleting a question, a part or a meeting is stopped once if another head has changed a part or a question in it since it was shown. New answers don't stop it.
- A head can correct the key or its explanation at any time, even after closing. Results follow the key as it is now.
- A part can be given to another student until the second round closes. One student may present several parts.
- Heads see who has answered while a round is open, but no results, so a meeting's screen is safe to project. The key is on a screen of its own, and results open on a tab that names nobody.
- A student has finished a round once they've answered every question on the others' parts. Their first screen and the head's roster count just those, and their answer sheet counts every answer that's saved. A head may move on without waiting.
- A head who is made a student sits out every meeting that wasn't closed by then, for good. That includes an invited head who is invited again as a student.
- Only a student who is invited or active can be given a part, and an invitation can't be withdrawn from someone who has one.
- Someone whose account is disabled can't sign in. Their answers and talks still count.
- A meeting's day and time are those of the lab's own clock, with no time zone.
