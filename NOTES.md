# Notes

## Open questions
1. **Should getting stuck clear a report, if that step is out of its method for the moment?** It doesn't, since a report is only cleared for a step that its method has at the time. Say that the team takes a step out of Ann's method, she gets stuck on it in another and chooses to try it again, and the team puts it back. She's then moved by her old report, though she hasn't got past that step since.

## Rules that must always hold
Participants
- A suggested method never includes a step that the person can't do, or hasn't said that they can do.
- Every method on offer whose steps they can all do is suggested.
- Nobody is marked as moved until they report success themselves. Only “It worked” records a success, or changes its method.
- Nobody counts as moved to a method that has a step or a demand that it didn't have when they reported success with it.
- Only a participant can change their own answers, reports and request for more time.
- Participants never see one another's answers, or anything else about one another.

The team
- Only the team sees the participants, the barriers and the draft methods.
- Only the team changes the abilities, the steps, the methods and the cutoff, and grants extensions.
- Each blocked person counts once per step, however many of its demands they can't meet, and however many methods have it.
- Nobody who hasn't moved gets within 14 days of their last day without being listed as needing an extension.
- An extension is never shortened or taken away, in what's saved or in the download.
- An edit in the method editor or the step editor that adds no step and no demand never costs anyone their move.
- An ability is never reworded, since that would change what people have answered.
- A step that a method has can't be deleted, and nor can an ability that a step demands.

## Other rules
- A participant is anyone whose account is enabled and isn't the team's, even if they're only invited. Someone who joins the team leaves the counts, and comes back with their answers if they leave it.
- The team may see one person's answers, and the questions say so before anyone answers.
- An ability that was shown and left unticked is one that the person can't do. One that was added after they opened the questions is unknown: it stops a suggestion, but doesn't count as blocking them.
- Steps are shared between methods, so editing one changes every method that has it. A method has each step at most once.
- A method is a draft until the team offers it. One that's on offer has at least one step, and can't be deleted.
- A participant can only report on a method that's suggested to them, as they last saw it.
- A report of success is about the method's steps, and their demands, as they were when it was made. It counts only while the method is on offer, suits the person, and has no other step or demand. So a new step means reporting again even if it demands nothing, and so does a new demand, in every method that shares the step. Both editors say so.
- A report that doesn't count is kept. It counts again, with its own day, if the edit is undone or the method is a way in for them again, unless it has been cleared meanwhile. Until then they're like anyone else who hasn't moved.
- If a method has changed since someone's report, and is still suggested to them, their plan names the steps that are new or demand more, and asks them to try it again. So does the team's page for them.
- A report from a release that didn't save what was tried never counts. If its method is suggested, the plan asks for a new one.
- A step that someone got stuck on is one that they can't do, in every method, until they choose to try it again. If the method that worked for them has that step, even if it was added later, they have to report success afresh.
- Barriers are the steps of the methods on offer. Steps that block equally many people share a rank. A step blocks whoever can't do it, even if they've moved to another method.
- Someone's last day is the cutoff or the end of their extension, whichever is later. Days are UTC's, and the old method works through the whole of the last one.
- Someone needs an extension if they haven't moved and have an open request, or no method and no extension, or 14 days or fewer left. That includes people who never answered.
- A request for more time is open while the person hasn't moved, and their last day is no later than when they asked. So it comes back, with its old reason, if they stop being moved or the cutoff moves back. They can withdraw it, and the team can't decline it.
- The cutoff can't be set to a day that has passed. An extension ends after the cutoff, not in the past, and within a year of the cutoff or of today, whichever is later.
- An extension can't be revoked, even for a mistyped address, so its holder's invitation can't be withdrawn. Disabling the account ends its link.
- The download and the Extensions screen have every extension that ends after the cutoff, even if its holder has since joined the team or been disabled.
- The download is for a person with a spreadsheet, so a name or an address that starts with =, +, - or @ gets a ' in front.
- A participant can delete all that they've told the team. Their extension stays. Someone who has joined the team or been disabled can't, until they're a participant again.
