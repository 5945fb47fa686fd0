# Way In

Way In helps a portal's accessibility team retire an old way of signing in without shutting anyone out. It finds each person a replacement that they can use, and shows the team which steps block the most people and who needs more time.

- The team describes each replacement *method* as a list of *steps*, and says which *abilities* each step demands, such as hearing a phone call. Methods share their steps, so an edit to one reaches them all. A method is a draft until the team *offers* it.
- The people who use the old method are the *participants*. Each ticks what they can do, and their *plan* suggests the methods that suit them. They try one, and report that it worked or where they got stuck. Someone has *moved* while their report of success still holds.
- The old method ends on the *cutoff*. A participant can ask for longer, and the team can grant an *extension*. Someone's *last day* is the cutoff or the end of their extension, whichever is later.
- Once the team turns *notices* on in the overview, a daily *round* mails anyone who hasn't moved and has news, such as a near last day or a new method.

## An example
This takes one participant from her answers to an extension. You need Stet, and Node 22.15 or later. Start the server from this folder:

    ADMIN_EMAIL=you@example.com ADMIN_PASSWORD=a-long-password stet run --watch

It saves in the folder data/, which shouldn't exist yet, and prints its mail in the terminal instead of sending it.

**As the team, offer some methods.**
1. Open http://127.0.0.1:8081, and sign in with that address and password.
2. Press “Set the cutoff”. Name the old method “Grid card”, choose a day two months from now, and press “Save”.
3. Open Methods, and press “Start from five common methods”. They arrive as drafts, so press “Offer” on each.

**As a participant, answer and report.**

4. Open the same address in a private window, and press “Create an account”. Enter ann@example.com, the name Ann and the password another-password, and press “Join”. Copy the code from the terminal, where it follows “Your code to join Way In”, and press “Join” again.
5. Press “Tick what you can do”. Tick just “Read text in a picture” and “Open my own email”, and press “Save and see my methods”. Ann's plan says “1 method suits you”, and shows “Link by email”.
6. Press “I got stuck”, choose “Solve the picture puzzle”, write “Too blurry”, and press “Tell the team”. Her plan now says “No method suits you yet”.

**As the team, see what's in the way.**

7. Open Barriers. “Solve the picture puzzle” comes first, with “Blocks 1 of 1” and Ann's note. It says “Mending just this gives 1 more person a way in.”
8. Open Extensions, which lists Ann with the reason “No method suits them”. Tick her row, press “Extend those ticked”, choose a day a month after the cutoff, and press “Grant”. She's now under “Granted (1)”, and “Download for the portal” gives a spreadsheet with her address and her new last day.

Say that the portal's puzzle has now been mended. Ann presses “Try again”, “It worked” and “Yes, I got in”, and the team's overview says “1 of 1 participant has moved”.

Anyone who creates an account is a participant. To allow only invitations, see share/joining.stet. Under Accounts, the team invites participants, and admins add people to the team. Admins can also demote or disable each other.

## What's proved and what's only tested
A proof covers every input, and a test covers the inputs that it tries. `stet prove` checks the proofs, and `stet test --scripts` runs the tests.

### A suggested method never has a step that the person can't do
Proved:
- A plan suggests a method just when it's on offer, the person has ticked all that its steps demand, and they aren't stuck on any of those steps.
- Ticks are saved as they were given, and getting stuck on a step rules that step out.

The reasons that a plan gives for leaving out the other methods are only tested, and so is the order of its methods.

### Each blocked person counts once per step
Proved:
- The barriers list each step on offer that blocks anyone, once, with the number of participants whom it blocks. The largest number comes first.

The rank numbers, how many people a mend would free, whom each method serves and the other figures are only tested.

### Nobody is marked as moved until they report success
Proved:
- Only “It worked” records a success, for the method that it named, and the page sends it only after a yes in a dialog.
- Anything else keeps a success as it was or clears it, and nobody can change another person's answers or reports.
- Getting stuck on a step clears a success that included it. “Try again” never brings back a success whose method has that step.

Which button opens the dialog, and what it asks, are only tested. The proof would let a new export in src/reports.stet record a success, so a test checks that the file has gained none.

### Someone is moved only to what they tried
Proved:
- A report of success saves the method's steps and demands as the person saw them.
- Their plan and the team's list call them moved just while that method is on offer, suits them, and has no step or demand that they didn't try. Two steps that have been merged count as one.
- An edit that adds no step to a method, or no demand to a step, costs nobody their move.

It's only tested that no other two steps count as one, and that data from an earlier release opens. The number who have moved to each method, the day that's shown for a move, and what a plan says has changed are only tested too.

### A merge makes two steps one
If a step was written twice, the team can merge the duplicate into the one that it keeps. Proved:
- A merge goes through just when it names two different steps, each still as the page sent it. A refusal changes nothing.
- Each method that had either step then has the kept one once, in the earlier place, and its other steps in the same order.
- The duplicate goes. No other method or step changes, and nor do anyone's saved answers or reports.
- Nobody who was stuck on either step is sent to the kept one. Anyone else who had moved stays moved, if the kept step demands nothing that the duplicate didn't.

What the dialog shows and sends, the reason for a refusal, and who stays moved when the kept step demands more are only tested. So is the rule that a merge isn't mailed as a changed step.

### The order in which a step's demands were ticked makes no difference
Proved:
- Two versions of a step are equal just when they have the same words and the same demands, in any order. The proofs about notices and merges compare steps in that way.

It's only tested that a save keeps just the demands that were ticked, that plans and open forms ignore their order, and that this holds for steps from an earlier release.

### Participants learn nothing about one another
Proved:
- Other people's answers, reports, requests, extensions and names make no difference to a participant's plan, questions or name.
- Nor do they affect what happens when that person answers, reports or asks for time, even if that's refused.
- Only that person, the team and the task that sends notices can open what they've told the team.

It's only tested that nothing else on the site gives anything away, and that drafts, addresses and the records of mail stay hidden.

### Nobody at risk is overlooked
Proved:
- The team's list has each participant once, with their own progress and last day.
- It marks someone as needing an extension just when they haven't moved, and one of three things is true. They have 14 days or fewer left, or they've asked for longer than they now have, or they have no suggested method and no time past the cutoff.
- The third applies to someone who has never answered only if every method is ruled out for them anyway.
- The overview counts the same people.

Which reason is shown, and which five people the overview names, are only tested.

### An extension is never shortened or taken away
Proved:
- Nobody can shorten or remove an extension, remove its holder's account, or change an account's address.
- A grant gives at least that long to everyone who was chosen, and changes nobody else's extension.
- The download has a line for each account whose extension ends after the cutoff, with its address and that day, and for no other. A participant is told the same last day.

How those lines are written as CSV, and which dates a grant accepts, are only tested. So is the rule that the Extensions screen lists the same people.

### While mail works, no round leaves news untold
Proved:
- When a round looks for someone's news, it finds just what's true of them and hasn't been told, and nothing if they've moved.
- If there's any news, it tries to send one notice that covers it all.
- Nothing counts as told unless the mail relay confirmed that notice.

It's only tested that rounds run when they should, and that each looks at every participant with that day's data, despite overlaps, crashes and failing addresses. It's also only tested that news is told once, and again only if it stops being true and comes back, or the person gets stuck afresh. The same goes for the wording, the new invitation that follows an invitee's notice, and the figures that the team sees.

### A notice gives nothing away
Proved:
- A notice goes to its own participant's address alone, and nothing about another participant makes a difference to its news.
- It can't quote a replacement, a step, an ability, a note or a reason. It's written from just the kinds of news, the old method's name, dates, whether the person is only invited, and the site's address.
- Once someone deletes their answers, the record of their mail has only news about their last day.

It's only tested that the fixed wording names nothing, and that a deletion also covers a notice that's on its way.

### A round changes nobody's answers, reports, progress or last day
Proved:
- Starting a round, and saving how each notice went, change none of the planner's data but the round's figures and the records of mail.

It's only tested that a round does nothing to an account but renew an invitation.

### The team is in charge
Proved:
- No participant can change an ability, a step, a method, the cutoff, an extension or someone else's name. Nor can one merge steps, turn notices on or off, or start a round.
- Nobody can reword an ability, delete a method that's on offer, or delete a step or an ability that's in use.

Who may invite someone, disable an account or change a role is only tested. So is the rule that the team's screens and download are refused to everyone else.

### Where the proofs stop
- They end at what the server replies, apart from the yes before “It worked”. What the page draws, its links and its keys are only tested, and it hasn't been tried with a real screen reader.
- They say what a change does if it's accepted. Except for a merge, it's only tested that a fair one is accepted.
- They trust Stet's store, that signing in finds the right person, and that the list of accounts has each one once. They say nothing of a call that panics.
- The proofs that participants learn nothing cover only the calls that src/secrecy.stet lists, so a new one has to be added there.
- They say nothing of how long a reply takes. An open page is only sent something when what it shows has changed.

The rules in src/state.stet are also checked on every change. The tests compare the server with a plain model on generated actions, and cover stale screens, races, lost replies, crashes and the example above.

## Limits
- The planner doesn't control the portal, so download the extensions and give them to whoever does. That file is for a spreadsheet, so a name or an address that starts with =, +, - or @ has a ' in front.
- It can't tell a reworded step from a different one. Rewording leaves people moved, so if they'll have to do something else, write a new step. A step or an ability that's deleted and written again is a new one, so that doesn't undo an edit.
- A merge can't be undone, and the planner takes the team's word that the two steps are the same.
- A merge can cost someone their move or their last method, if they got stuck on either step or the kept one demands more. The dialog warns that some will have to report again, but doesn't count those people.
- After someone gets stuck on a step, only its first change is mailed to them, so a small rewording can use up the notice that a real mend would have sent. A merge that makes the step easier isn't mailed as a change at all.
- A notice counts as sent once the mail relay takes it, so a later bounce isn't seen. One that fails waits for the next round, and one that the relay never confirms may arrive twice. Participants can't opt out.
- Many hanging addresses delay a round. It sends eight notices at a time, and eight that hang stop it for five minutes.
- Someone who hasn't accepted their invitation gets a new one after each notice, which ends the old one. That's a second mail, which is retried for three days, and the team isn't shown if it fails.
- Pressing Enter on a question's box saves the answers as they stand, and doesn't tick the box. Leaving a form drops its unsaved edits, with no warning.
- Deleting an ability interrupts anyone who had ticked it and is changing their answers. Their save is refused until they choose “Keep mine” or “Use theirs”.
- Each of the team's screens reads every participant, which suits thousands of them and not millions.
- Deleted answers leave every screen at once, but may stay in the store's log and in backups.

## Reading the code
NOTES.md has the rules that must always hold, and the finer ones that this page leaves out. The server is in src/, and most files there export what the screens in site/src/ call.
- Start at src/state.stet, which has the data and its rules. src/access.stet says who may see a *profile*, which is all that one participant has told the team.
- src/matching.stet, src/ranking.stet and src/deadlines.stet decide what suits, what blocks and who needs longer. src/moves.stet tells the claims who has moved.
- src/merge/ has all that merges two steps.
- src/news.stet, src/turns.stet, src/letters.stet and src/rounds.stet find, word and send the notices.
- The tests are in the .tests files. src/helpers/ has what they share, and src/model/ has the plain model.

The page uses Stet's look, data tables, sortable list, combobox, menus, dialogs and toasts. It leaves out three parts that might have fitted:
- Tabs, since Methods, Steps and Abilities are screens with their own addresses.
- MultiSelect, since a step's demands are easier to check when all the boxes show.
- A data table for the barriers, which have one order and too much detail for a row.

## Putting it online
Run `stet release`, which proves the claims, runs the tests and builds the server, with its page inside. Add `--target x86_64-linux-gnu` if it's for a Linux host and you're on something else. Ship everything in out/, and run out/main with these settings. Stet's support for web pages is still experimental.
- HOST=0.0.0.0 serves other machines, and PORT is 8080 by default. HOSTS lists the names that people call it by, separated by commas, such as notes.example.com or a router's nas.lan or nas.fritz.box. The server refuses any other, apart from an address or a local name such as localhost.
- STET_BEHIND_PROXY=https says that a proxy in front of it handles TLS. With no proxy, as on a local network, set it to `none`. Passwords and cookies then travel unencrypted.
- DATA is the folder that it saves in, which has to be on a disk that lasts. After the first start, set DATA_THERE=1, so that it won't start empty if that disk is missing.
- ADMIN_EMAIL and ADMIN_PASSWORD add an admin. Use an address that's yours, since its mail can reset the password. If no admin can sign in, a new address adds another.
- SMTP is the mail relay's HOST:PORT, and SMTP_LOGIN is user:password@HOST if it needs a login. MAIL_FROM is the sender's address, and SITE_URL is where a mail's links lead.

To back it up, stop the server and copy the whole of DATA. Never copy it while the server is running. To restore it, start the server with DATA set to a copy of the backup.

If you have Stet's extra tools, which are a separate download, `stet release --verify` also checks the built program against its source. `stet deploy docker` then adds a Dockerfile and out/backup, which takes a backup with `out/backup --from FOLDER --to NEW_FOLDER`.

Take a backup before any upgrade, since an earlier release may not start on the data once a later one has. If you're upgrading from a release whose reports didn't save their steps, everyone who had moved has to report again, and is only mailed about it once notices are on. They start off, and the first round mails everyone who hasn't moved their last day.
