# Notes

## Open questions
None.

## Rules that must always hold
Participants
- A method is suggested to someone just when it's on offer, they've ticked all that its steps demand, and they aren't stuck on any of them.
- Only a participant's own “It worked” records a success, or changes its method. That report counts, and they've moved, just while the method is on offer, suits them, and has no step or demand that it lacked when they reported.
- Only a participant can change their own answers, reports and request for more time.
- Participants never see one another's answers, or anything else about one another.

The team
- Only the team sees the participants, the barriers and the drafts. Only the team changes the abilities, the steps, the methods and the cutoff, merges steps, grants extensions, turns notices on or off, and can start a round by hand.
- Each blocked person counts once per step, however many of its demands they can't meet, and however many methods have it.
- Someone is listed as needing an extension just when they haven't moved, and they have an open request, or 14 days or fewer left, or neither a suggested method nor time past the cutoff. The last applies before a cutoff is set too, but to someone who has never answered only if every method is ruled out for them.
- An extension is never shortened or taken away, in what's saved or in the download.
- An edit in the method editor or the step editor that adds no step and no demand never costs anyone their move.
- After a merge, each method that had either step, draft or on offer, has the kept one exactly once, in the earlier place, and its other steps in the same order. The duplicate leaves the list, and no other step or method changes. A merge that's refused changes nothing.
- A step with the same words and the same demands hasn't changed, for any plan, notice or refusal, whatever order they were ticked in and whichever release saved it.
- An ability is never reworded, since that would change what people have answered.
- A step that a method has can't be deleted, and nor can an ability that a step demands, or a method that's on offer.

Notices
- While mail works, no round leaves a participant who hasn't moved with news untold. A crash may repeat a notice, but never loses one.
- A notice goes to its own person's address alone, says nothing that depends on another participant, names no replacement, step or ability, and quotes no note or reason.
- A round never changes anyone's answers, reports, standing or last day.

The page
- Every link in the navigation opens its screen, by mouse or keyboard, for participants and for the team.

## Other rules
These are the ones that neither SPEC.md nor README.md gives.

Participants and their answers
- A participant is anyone whose account is enabled and isn't the team's, even if they're only invited. Someone who joins the team leaves the counts, and comes back with their answers if they leave it.
- The team may see one person's answers, and the questions say so before anyone answers.
- An ability that was shown and left unticked is one that the person can't do. One that was added after they opened the questions is unknown: it stops a suggestion, but doesn't count as blocking them. They show as “Yet to answer” while they have no method and an unknown ability might give them one.
- For extensions and news, someone has answered even if all their questions have since been deleted. The plan's heading, the count of their answers and the “New” marks go by today's questions alone.
- A participant can delete all that they've told the team. Their extension stays, and so does the record of when they were last mailed, and of news about their last day. Every record of other news goes, even for a notice that's on its way. Someone who has joined the team or been disabled can't, until they're a participant again.

Methods and steps
- A method has each step at most once, and one that's on offer has at least one.
- Both editors warn that a new step, even one that demands nothing, or a new demand makes people report again.
- In the method editor, Enter in “Add an existing step” adds the highlighted step, or else does nothing. It never saves or leaves the editor, and text that matches nothing stays in the field.

Reports
- A participant can only report on a method that's suggested to them, as they last saw it.
- A report of success that doesn't count is kept. It counts again, with its own day, if the edit is undone or the method is a way in for them again, unless it has been cleared meanwhile. One from a release that didn't save what was tried never counts.
- While a report doesn't count and its method is still suggested, the plan shows that method first and asks them to try it again. The team's page for them says so too, and both name any steps that are new or demand more.
- A step that someone got stuck on is one that they can't do, in every method, until they choose to try it again. They have to report success afresh if that step is in their report, even while it's out of the method, or if the method has gained it since. If an earlier release left such a report standing, it's cleared when they choose to try the step again.

Barriers
- Steps that block equally many people share a rank. A step blocks whoever can't do it, even if they've moved to another method.
- A barrier's legend parts those with no method from those who have or may have another, and leaves out a zero.
- The overview and the Barriers screen both say how many people a mend would free, if any. That's each person who has no suggested method, is blocked by the step, and can do every other step of some method on offer that has it.

Last days and extensions
- Days are UTC's, and the old method works through the whole of someone's last day.
- The reasons for needing an extension, most urgent first, are “Past their last day”, “Asked for more time”, “No method suits them”, “No method yet, and a question to answer” and “Time is nearly up”. The fourth is for someone who has answered, and whom an unanswered question might give a method.
- A request for more time is open while the person hasn't moved, and their last day is no later than when they asked. So it comes back, with its old reason, if they stop being moved or the cutoff moves back. They can withdraw it, and the team can't decline it.
- The cutoff can't be set to a day that has passed. An extension ends after the cutoff, not in the past, and within a year of the cutoff or of today, whichever is later.
- The invitation of someone who has an extension can't be withdrawn, even for a mistyped address. Disabling the account ends its link.
- An extension stays on the Extensions screen and in the download even if its holder joins the team or is disabled.

Merging steps
- A refused merge gives its reason: the two steps are the same one, or either has been deleted, merged away or edited since it was chosen. The methods that the dialog names follow other people's edits, which don't stop it.
- Having done either step counts as having done the kept one, with the demands that were tried. So a report keeps its day, and one that lapsed because the two were swapped by hand counts again. The kept step can be merged in its turn.
- Having got stuck on either counts as having got stuck on the kept one. So someone who got stuck on one and got in with the other, in either order, has to choose “Try again” and report afresh. Someone who got stuck on both sees one step with their notes on both, and one “Try again” clears both.
- The dialog always warns about those who are stuck, and also warns if the kept step demands more.
- A merge isn't itself a change to a step that someone got stuck on, even if the demands differ, and what has been told isn't told again. An edit to that step before the merge is a change, and so is one to the kept step afterward.

Rounds
- Notices can't be turned on until mail is set up. Turning them on starts no round. Turning them off stops the notices that are still waiting, and forgets nothing.
- While they're on, a round runs daily at 09:00 UTC, on starting if the server was down then, and when the team presses “Send now”.
- A notice has what's news when that person's turn in the round comes, even if an earlier one failed. One failing address doesn't hold up the others.
- If a round starts while another is going, anyone who is still waiting gets one turn for both. Anyone whose notice is on its way gets another turn after it.
- The overview counts the notices that were begun since the last round started, and the people who are still waiting for their turn.
- A notice links to the plan. If there's a cutoff, it gives the old method's name and the person's last day, even one that has passed.
- An invitee's old invitation only ends once the relay has taken their notice.

News
1. Their last day hasn't passed, and isn't the one that their last notice gave.
2. They have 14 days or fewer left, and again at 3 or fewer. Each is told once for each last day, even one that's changed and changed back, and never after it. One notice can tell both.
3. Their report of success doesn't count.
4. A method is suggested to them.
5. They've answered, and have no suggested method, but an unanswered question might open one.
6. A step on offer that they got stuck on has changed.

Kinds 3 to 6 are told once, whichever release told them, and again only after a round has found them untrue. Each report, method and setback counts separately, so if someone gets stuck on a step afresh, its next change is news again. A round also finds what's untrue of people who have moved, whose methods still count as suggested. It passes over anyone who is disabled or on the team.
