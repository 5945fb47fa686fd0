# Reviews

## 2027-01-09, at 009c43c
One bug was found. None of the brief's four rules was broken.

### Bug: unticking a demand and ticking it again counts as a change to the step
**Input.** “Complete the CAPTCHA” demands See and Hurry, and is in a method on offer. Notices are on. Ed got stuck on that step, and has been told all his news.
1. On Steps, the team presses Edit, unticks See, ticks it again, and presses “Save step”. Saving in between, to undo a slip, has the same result.
2. A round runs.
3. The team really mends the step: it rewords it and takes out See. Another round runs.

**Right answer.** After 1 the step has the same words and demands, and the Steps screen reads just as before. So it hasn't changed (NOTES.md, News 6). The first round should send Ed nothing, and the second should tell him. That's what happens if the form is saved untouched.

**What it did.** The reverse. The first round mailed him “A step that you got stuck on has changed, so you may want to try it again”, and his plan said “Changed since you tried it”. The round after the real mend sent him nothing.

If a colleague has a merge dialog open on that step during 1, their yes is refused with “has been edited since you chose it”. NOTES.md refuses a merge only if a step is no longer as the dialog showed it.

### For the owner to decide
Each of these was seen, and could hurt someone, though it looks deliberate or no rule forbids it.
1. **A merge can take away a method that works** (NOTES.md, question 2). Ed gets stuck on the puzzle, the team swaps it for the CAPTCHA by hand, and he moves. The team later merges the unused puzzle into the CAPTCHA. The dialog says “Methods that will change: None”, yet Ed goes from moved to “No method suits you yet”, until he presses “Try again” and reports afresh. The ticket says that he needn't. The dialog's warning about this is the same for every merge, and doesn't say whether anyone is affected.
2. **So can a kept step that demands more** (question 1). Di moved by the puzzle and hasn't ticked Hurry. Once it's merged into a step that demands Hurry, she has no method. The dialog says that she'll “have to report again”, but she can't. Neither this nor 1 can be undone. Should the dialog count who would lose their move, or their last method?
3. **Only a step's first change is mailed.** Adding a full stop to the step that Di got stuck on mailed her, and the real mend afterward didn't.
4. **A merge that makes a step easier is no news.** Ed got stuck on a step that demands See and Hurry, noting “Too fast”. It's merged into one that demands only See. He loses his other method, which has the kept step, and isn't told of that or that the step is now easier.
5. **An invitee can be left with no link, unseen.** The relay took Flo's notice and refused the new invitation. Her old link had stopped working, and the team's page showed her as mailed, with no failure.
6. **Eight addresses that hang stop a round for five minutes.** Four held up nobody. With 32 of 100 hanging, 20 of the other 68 people were still waiting after 400 s.
7. **README.md's other limits are real.** Rewording “Type the code” as “Say your name” leaves people moved. An extension for a mistyped address stays after the account is disabled. The download gives -a@example.com as '-a@example.com.

### Tried, with nothing found
- **The page,** partly in Chromium: a merge while a method editor, a step editor, “It worked” or “I got stuck” was open; an invitee who tries to create an account; odd addresses of screens; a time zone ten hours behind UTC; the merge dialog at 320 pixels wide; and 900 random actions.
- **The built server,** with a local relay: a stranger and a participant on 13 of the team's routes; a repeated merge; 144 merges of 12 steps from 16 callers at once, then a kill, after which the person was still moved; and quotes, line breaks, formulas and non-ASCII text in names, addresses, the download and notices.
- **A crash:** a kill partway through a round to 3,000 invitees. Each got just one notice and one new invitation.
- **Size:** 5,000 people moved to a method of 10, 30 or 100 steps, before and after a merge. The team's queries took at most 0.12 s with 10 steps, and 1.2 s with 100.

A screen reader wasn't tried.

## 2027-01-09, second review, at 05fc413
This one looked at the keyboard, the navigation, the team's figures, accounts and running the server. It found three more bugs, each seen in Chromium against the built server. Each input starts from the five common methods, all on offer.

### Bug 1: Enter in the step picker saves a half-edited method
**Input.** Cy has ticked only “Open my own email”, so no method suits him. Notices are on. The team edits “Link by email” to swap its puzzle for another step.
1. They press Remove on “Solve the picture puzzle”.
2. They type “Answer the audio puzzle” in “Add an existing step”, which says “No step matches. Write a new one.”
3. They press Enter, which is how that field adds a step.

**Right answer.** The editor stays open, and nothing is saved. They were adding a step, and hadn't pressed “Save method”.

**What it did.** It saved the method, still on offer, with neither puzzle. It dropped what was typed, and went to Methods with no warning. Cy's plan then said “1 method suits you”, and the next round mailed him that, though the team never meant to offer a method without a puzzle. Pressing Enter twice on a step that does match also saves the method and leaves the editor.

### Bug 2: a participant's “My plan” link does nothing
**Input.** Sign in as any participant, open “My answers” or the account screen, and press “My plan”.

**Right answer.** The plan opens. It's one of just two links in their navigation, and the plan is where they see their methods and report success.

**What it did.** Nothing, at 1280 or 390 pixels wide. The link has no address, Tab skips it, and a click throws “this link has data that doesn't fit in its address” in the console. The “Way In” logo does lead to the plan, but nothing says so.

### Bug 3: one new question hides how many people a mend would free
**Input.** Di has ticked only “Open my own email”. The overview says of the puzzle, “Mending just this gives 1 more person a way in.” The team adds the ability “Use a fingerprint reader”, and offers a method whose one step demands it. Di hasn't answered that yet.

**Right answer.** The same sentence. She still has no suggested method, and the puzzle is still all that keeps her from “Link by email”. NOTES.md says that both screens “say how many people a mend would free, if any”.

**What it did.** The sentence went from the overview and from Barriers, and “Enter your password”, whose mend frees nobody, was listed above the puzzle. Yet taking out the puzzle's demand at once changed Di to “Has a method”.

### For the owner to decide
Each of these was seen too.
1. **That new method also empties the list of who needs an extension.** The two people with no method became “Yet to answer”, and the overview said “Nobody, for now”. By the rules, they're off the list until they answer, ask or have 14 days left. README.md says that an unanswered question rules nothing out, but these people had been ruled out of every other method.
2. **Enter on a question's box saves the whole form.** A newcomer who pressed it to tick the first box was saved as unable to do all 12 things, was told “No method suits you yet”, and counted as blocked by all 10 steps. Forms usually act so, but many of these users rely on the keyboard.
3. **Unsaved answers are dropped without a word.** Someone who unticked “Hear a phone call” and left by the logo was still suggested the phone call. Leaving the method editor by a link drops its edits too.
4. **A moment's trouble at the relay costs a whole round.** It answered “451 try later” for one second, and all four notices failed. They then wait for the next round, as README.md says.
5. **Deleting an ability interrupts someone who is changing their answers,** if they had it ticked. Their save is refused, and they're asked to “Keep mine” or “Use theirs”, as if someone else had edited their answers.

### Tried, with nothing found
- **The page:** double clicks and a second Enter on reports and requests; the focus after each; reordering steps by keyboard; Cancel in the method editor; a note of 501 characters; the plan and the team's eight main screens at 320 pixels wide; the overview's links to filtered lists; a ticked person who moves before the grant; and pages left open past midnight.
- **Sessions:** a team member who is demoted or disabled with a page open; Back, and a second tab, after signing out; and a session that ends over half-ticked answers, after which the same person or another signs in.
- **Accounts:** inviting an address again in other capitals, once disabled, once joined, and from a lower rank; and ADMIN_EMAIL set to a participant's address.
- **Dates:** cutoffs of today and in the years 27, 9999 and 20270, and extensions at each end of the year that's allowed.
- **The server:** a restart during a save of answers; a second server on the same data; and a log that's cut short or has a flipped bit. It refused to start on the last three.
- **Size:** 6,000 invitees extended at once from the page, who were all in the download. A round to them took 29 s with the overview open.

A screen reader, a release build and restoring a backup weren't tried.
