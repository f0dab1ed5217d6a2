# Reviews

## 2027-01-09, at bddd5da

### What was tried
- **The built server.** I played 100 random meetings of 12 students, with skipped answers, all three marks, corrections and 112 carried talks, and then killed and restarted it. Every presenter's and listener's total matched a separate count. I also tried a visitor and a student on the heads' calls, 16 requests to carry one talk at once, a head's requests held back until they'd been demoted or disabled, ADMIN_EMAIL set to a student's address, data from the previous release, odd names, and questions of the largest size.
- **The page.** I tried late, lost and offline picks, removing the right choice, two heads on one question or strike, a change behind an open dialog, a meeting with no talk given, a talk carried twice, and a long title with markup on a phone.

### Bugs
1. **Carrying a talk over shuts out a student who never could read its key, which changes a presenter's score.**
   - Input: Ed is made a student while Vortices is an empty draft. Only then are Method and its question written. Method is marked "Not given", and Vortices closes. Pinning is then written and published, with Cy's Samples, whose one question Ed and Ann both get wrong. Method is carried over to Pinning. In the second round Ed picks the right answer, and Ann a wrong one.
   - Right answer: Ed's pick is saved, and Cy has +50 from 2 answers, as happens when nothing is carried over. NOTES.md has a former head sit out the new meeting "if they could read its key as a head", and Ed never could read any of these keys.
   - What it did: Ed is refused with "You could read this meeting's key as a head, so you're sitting it out", and drops off the roster. Cy has 0 from 1 answer. No head can undo it.
   - It also spreads. Make Ed a student after Vortices has closed, so that he rightly sits out Pinning, which is written later. Mark Pinning's own Samples "Not given", and carry just that to Flux. Ed is shut out of Flux too, though all of it was written after he became a student.
2. **A copy says that it was carried over to the meeting that it came from.** This one is minor.
   - Input: during Vortices' second round, carry Method over to Pinning. Open Pinning, and mark Method "Not given" there. Take back "Not given" in Vortices, and look at Pinning's key.
   - Right answer: the screen says nothing false. Nothing was carried to Vortices, which has the original, and NOTES.md has this link lead to "the meeting that has the copy".
   - What it did: it says "Carried over to Vortices."

### For the owner to decide
I saw each of these. NOTES.md names the first two.
1. **Someone who has read a talk's key can still answer its copy.** On the previous release, Ed read Method's key as a head, and was made a student after Vortices closed. After the upgrade, Method was carried over, and his answer to it was accepted. The dialog promises without exception that such a person will sit out.
2. **Picking the wrong meeting can't be wholly undone.** A former head was answering a meeting when a talk whose key he had been able to read was carried to it. The copy was removed, as in the ticket's case 7, and he still couldn't answer.
3. **A talk can arrive unseen behind "Open the meeting?".** Everyone had finished, so that question named nobody. Method was carried in while it was open. It didn't change, and "Yes, go on" opened the meeting with no first answer on Method, which so can't be scored. Closing is stopped once in such a case, and opening isn't.
4. **Carrying from the first meeting again brings back a key that was mended in the copy.** Q3's key was changed from A to B in Pinning, where Method again wasn't given. Carrying it from Vortices to Flux gave A, with no hint that Pinning's differs.

With one listener, a presenter can read off that person's answers, as README.md says. The owner has already accepted that.

## 2027-01-09, second review, at faaf9ee

The code hasn't changed since the review above, so its findings stand. This one looked at the older features, mostly by driving the built server in Chromium.

### What was tried
- **Answering.** I tried Back and reload across a round or an answer from another device, a rewording under an open sheet, clicks before the script had loaded, arrow keys, eight tabs, and another account signing in on the same browser. No answer went to the wrong round, wording or person. A student's open page got no bytes when the key changed or someone else was marked.
- **A head's screens.** I tried two question forms at once, an added choice as the key, odd spaces, a form left unsaved or open as the meeting opened, being demoted or disabled on the key's screen, Back after signing out, odd years, five time zones, and long names and titles on a phone.
- **Accounts.** I tried repeated, withdrawn and disabled invitations, odd addresses, 40 invitations in a row, and restarts after a change of password or of ADMIN_EMAIL.
- **Size and storage.** With 30 students and 150 closed meetings, Progress and results each took under 0.1 s, and the lab's totals were the same after a kill. A second server on the same data was refused. With its data file cut short, the server started from what was left, and said so in its log.

### Bugs
1. **What a head typed about the key can show on the meeting's screen, which is the one that's projected.**
   - Input: during the second round, press "Strike…" on the key's screen, and type the reason "Both A and B are right". Without saving, press "Go to the meeting", then "Questions and key", and then "Go to the meeting" again.
   - Right answer: the meeting's screen shows nothing of the reason. NOTES.md says that it's "safe to project", since the key and the strikes are on a screen of their own. SPEC.md lets no student see the key before the second round closes.
   - What it did: a notice came up on the key's screen, and followed to the meeting's screen: "This page has changed, and your text may not have been saved. You had typed: “Both A and B are right”". It was still there a minute later.
   - The same happens with "Why it's right", and after reloading the key's screen. It can also come up for the first time on the meeting's screen. Save an explanation while offline, and press Back. About 30 seconds later it's quoted there, and it stays once the network is back.
2. **The question before closing cuts off the list of who missed a talk.**
   - Input: mark Cy Petrov, Di Nakamura, Ed Fernández, Fay Lindqvist and Gil Raman as missing Theory. Press "Close and show results".
   - Right answer: all five can be read. NOTES.md says that this question lists who missed each part, and it's the last check before those marks are final.
   - What it did: in a window 1280 pixels wide, it shows "Missed by Cy Petrov, Di Nakamura, Ed Fernández, Fay Lind…". Gil isn't shown, and the line doesn't wrap, scroll or have a tooltip. It's the same at 1920 pixels. At 390 it ends at "Ed Fern…", and a long presenter's name is cut off too. So if Gil was marked by mistake, the head can't see that here, and his answers on Theory are left out for good.

### For the owner to decide
I saw each of these. NOTES.md has the rules behind the first three.
1. **Mending a typo can cost answers, and the results then blame the student.** Cy answered in the first round. The head changed "Waht" to "What" and opened the meeting, and Cy answered again in the second round. The results said "Not counted: skipped a round", and "you didn't answer any question on another's part in both rounds", with no word of the rewording.
2. **"Make a student" asks nothing, and can't be undone.** Di was invited as a head by mistake, and was made a student before she had chosen a password. She was then shut out of the open meeting, as one who "could read this meeting's key". "Make a head" asks first, but doesn't mention this.
3. **Two names can look just the same where no address is shown.** Bo renamed himself "cy" with a zero-width space after it. "Who missed a talk" then listed "cy" twice, with nothing to tell them apart.
4. **A disabled head's invitations still work.** Ed invited another address as a head, and was then disabled. Its link still set a password. So whoever removes a head has to look for their invitations too, and the People screen doesn't say who sent one.
