# Reviews

## 2027-01-09, at 009c43c
One bug was found. None of the brief's four rules was broken.

### Bug: unticking a demand and ticking it again counts as a change to the step
**Input.** “Complete the CAPTCHA” demands See and Hurry, and is in a method on offer. Notices are on. Ed got stuck on that step, and has been told all his news.
1. On Steps, the team presses Edit, unticks See, ticks it again, and presses “Save step”. Saving in between, to undo a slip, has the same result.
2. A round runs.
3. The team really mends the step: it rewords it and takes out See. Another round runs.

**Right answer.** After 1 the step has the same words and demands, and the Steps screen reads just as before. So it hasn't changed (NOTES.md, News 6). The first round should send Ed nothing, and the second should tell him. That's what happens if the form is saved untouched.

**What it did.** The reverse. The first round mailed him “A step that you got stuck on has changed, so you may want to try it again”, and his plan said “Changed since you tried it”. The round after the real mend sent him nothing.

If a colleague has a merge dialog open on that step during 1, their yes is refused with “has been edited since you chose it”. NOTES.md refuses a merge only if a step is no longer as the dialog showed it.

### For the owner to decide
Each of these was seen, and could hurt someone, though it looks deliberate or no rule forbids it.
1. **A merge can take away a method that works** (NOTES.md, question 2). Ed gets stuck on the puzzle, the team swaps it for the CAPTCHA by hand, and he moves. The team later merges the unused puzzle into the CAPTCHA. The dialog says “Methods that will change: None”, yet Ed goes from moved to “No method suits you yet”, until he presses “Try again” and reports afresh. The ticket says that he needn't. The dialog's warning about this is the same for every merge, and doesn't say whether anyone is affected.
2. **So can a kept step that demands more** (question 1). Di moved by the puzzle and hasn't ticked Hurry. Once it's merged into a step that demands Hurry, she has no method. The dialog says that she'll “have to report again”, but she can't. Neither this nor 1 can be undone. Should the dialog count who would lose their move, or their last method?
3. **Only a step's first change is mailed.** Adding a full stop to the step that Di got stuck on mailed her, and the real mend afterward didn't.
4. **A merge that makes a step easier is no news.** Ed got stuck on a step that demands See and Hurry, noting “Too fast”. It's merged into one that demands only See. He loses his other method, which has the kept step, and isn't told of that or that the step is now easier.
5. **An invitee can be left with no link, unseen.** The relay took Flo's notice and refused the new invitation. Her old link had stopped working, and the team's page showed her as mailed, with no failure.
6. **Eight addresses that hang stop a round for five minutes.** Four held up nobody. With 32 of 100 hanging, 20 of the other 68 people were still waiting after 400 s.
7. **README.md's other limits are real.** Rewording “Type the code” as “Say your name” leaves people moved. An extension for a mistyped address stays after the account is disabled. The download gives -a@example.com as '-a@example.com.

### Tried, with nothing found
- **The page,** partly in Chromium: a merge while a method editor, a step editor, “It worked” or “I got stuck” was open; an invitee who tries to create an account; odd addresses of screens; a time zone ten hours behind UTC; the merge dialog at 320 pixels wide; and 900 random actions.
- **The built server,** with a local relay: a stranger and a participant on 13 of the team's routes; a repeated merge; 144 merges of 12 steps from 16 callers at once, then a kill, after which the person was still moved; and quotes, line breaks, formulas and non-ASCII text in names, addresses, the download and notices.
- **A crash:** a kill partway through a round to 3,000 invitees. Each got just one notice and one new invitation.
- **Size:** 5,000 people moved to a method of 10, 30 or 100 steps, before and after a merge. The team's queries took at most 0.12 s with 10 steps, and 1.2 s with 100.

A screen reader wasn't tried.
