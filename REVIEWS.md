# Reviews

## 2027-01-09, at bddd5da

### What was tried
- **The built server.** I played 100 random meetings of 12 students, with skipped answers, all three marks, corrections and 112 carried talks, and then killed and restarted it. Every presenter's and listener's total matched a separate count. I also tried a visitor and a student on the heads' calls, 16 requests to carry one talk at once, a head's requests held back until they'd been demoted or disabled, ADMIN_EMAIL set to a student's address, data from the previous release, odd names, and questions of the largest size.
- **The page.** I tried late, lost and offline picks, removing the right choice, two heads on one question or strike, a change behind an open dialog, a meeting with no talk given, a talk carried twice, and a long title with markup on a phone.

### Bugs
1. **Carrying a talk over shuts out a student who never could read its key, which changes a presenter's score.**
   - Input: Ed is made a student while Vortices is an empty draft. Only then are Method and its question written. Method is marked "Not given", and Vortices closes. Pinning is then written and published, with Cy's Samples, whose one question Ed and Ann both get wrong. Method is carried over to Pinning. In the second round Ed picks the right answer, and Ann a wrong one.
   - Right answer: Ed's pick is saved, and Cy has +50 from 2 answers, as happens when nothing is carried over. NOTES.md has a former head sit out the new meeting "if they could read its key as a head", and Ed never could read any of these keys.
   - What it did: Ed is refused with "You could read this meeting's key as a head, so you're sitting it out", and drops off the roster. Cy has 0 from 1 answer. No head can undo it.
   - It also spreads. Make Ed a student after Vortices has closed, so that he rightly sits out Pinning, which is written later. Mark Pinning's own Samples "Not given", and carry just that to Flux. Ed is shut out of Flux too, though all of it was written after he became a student.
2. **A copy says that it was carried over to the meeting that it came from.** This one is minor.
   - Input: during Vortices' second round, carry Method over to Pinning. Open Pinning, and mark Method "Not given" there. Take back "Not given" in Vortices, and look at Pinning's key.
   - Right answer: the screen says nothing false. Nothing was carried to Vortices, which has the original, and NOTES.md has this link lead to "the meeting that has the copy".
   - What it did: it says "Carried over to Vortices."

### For the owner to decide
I saw each of these. NOTES.md names the first two.
1. **Someone who has read a talk's key can still answer its copy.** On the previous release, Ed read Method's key as a head, and was made a student after Vortices closed. After the upgrade, Method was carried over, and his answer to it was accepted. The dialog promises without exception that such a person will sit out.
2. **Picking the wrong meeting can't be wholly undone.** A former head was answering a meeting when a talk whose key he had been able to read was carried to it. The copy was removed, as in the ticket's case 7, and he still couldn't answer.
3. **A talk can arrive unseen behind "Open the meeting?".** Everyone had finished, so that question named nobody. Method was carried in while it was open. It didn't change, and "Yes, go on" opened the meeting with no first answer on Method, which so can't be scored. Closing is stopped once in such a case, and opening isn't.
4. **Carrying from the first meeting again brings back a key that was mended in the copy.** Q3's key was changed from A to B in Pinning, where Method again wasn't given. Carrying it from Vortices to Flux gave A, with no hint that Pinning's differs.

With one listener, a presenter can read off that person's answers, as README.md says. The owner has already accepted that.
