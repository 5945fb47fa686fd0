# Way In

A planner for retiring a sign-in method without shutting anyone out.

- **The accessibility team** describes each replacement as a list of steps, and says what each step demands. It sees which steps block the most people, how many more would get in if one were mended or a draft were offered, and who needs an extension past the cutoff. It can merge a step that was written twice.
- **Participants** tick what they can do, and see only the methods that suit them. They report that one worked or where they got stuck, and can ask for more time.
- **Notices** mail anyone who hasn't moved when their plan has news, such as a near last day, an extension or a new method. The team turns them on in the overview.

NOTES.md has the rules.

## Starting it
    ADMIN_EMAIL=you@example.com ADMIN_PASSWORD=a-long-password stet run --watch

Open http://127.0.0.1:8081 and sign in. The overview says what to do next, and Methods offers five common ones to start from. Anyone else who creates an account is a participant, and `stet run` prints the code that it would mail them. To allow only invitations, see share/joining.stet. Admins add people to the team under Accounts, and can demote or disable each other. The tests and `stet run` need Node 22.15 or later.

## What's proved and what's tested
`stet prove` checks the middle column, and `stet test --scripts` the last. A *profile* is all that one participant has told the team. A *round* sends the notices, and gives each participant a *turn*.

| Rule | Proved | Only tested |
|-|-|-|
| A suggested method never has a step that the person can't do | A participant's plan suggests a method just when it's on offer, they've ticked all that its steps demand, and they aren't stuck on any of them. Ticks are saved as given, and getting stuck on a step rules it out | The reasons that are given for the other methods |
| Each blocked person counts once per step | Each step on offer that blocks anyone is listed once, with the number of participants whom it blocks. The largest comes first | The rank numbers, how many people a mend would free, the other figures, and whom each method serves |
| Nobody is marked as moved until they report success | Only “It worked” records a success, for the method that was named, and the page sends it only after a yes in a dialog. Anything else keeps a success as it was or clears it, and nobody can change another's profile. Getting stuck on a step clears a success that included it. “Try again” never brings back one whose method has that step | Which button opens that dialog, and what it asks. That src/reports.stet has gained no export, since the proof would let a new one there record a success |
| Someone is moved only to what they tried | A report of success saves the method's steps and demands as the person saw them. Their plan and the team's list call them moved just while that method is on offer, suits them, and has no step or demand that they didn't try. Merged steps count as one. An edit that adds no step to a method, or no demand to a step, costs nobody their move | That two steps count as one only if the team merged them. How many each method shows as moved, the day that's given, what's said to have changed, and that data from an earlier release opens |
| A merge makes two steps one | A merge goes through just when it names two different steps, each still as the page sent it. A refusal changes nothing. Each method that had either step then has the kept one once, in the earlier place, and its other steps in the same order. The duplicate goes, and no other method, step or saved profile changes. Nobody who was stuck on either step is sent to the kept one. Anyone else who had moved stays moved, if the kept step demands nothing that the duplicate didn't | What the dialog shows and sends, and the reason for a refusal. That a merge isn't mailed as a changed step, and who stays moved when the kept step demands more |
| The order of a step's demands makes no difference | Two versions of a step are equal just when they have the same words and the same demands, in any order. That's the comparison that the proofs about news and merges go by | That a save keeps just the demands that were ticked, that the plan and the other open forms and dialogs ignore their order, and that this holds for steps from an earlier release |
| Participants learn nothing about one another | Other people's answers, reports, requests, extensions and names make no difference to a participant's plan, questions or name. Nor do they affect what happens when that person answers, reports or asks for time, even if that's refused. Only its owner, the team and the task that sends notices can open a profile | That nothing else on the site gives anything away, and that drafts, addresses and the records of mail stay hidden |
| Nobody at risk is overlooked | The team's list has each participant once, with their own progress and last day. It marks someone as needing an extension just when they haven't moved and one of these holds: they have 14 days or fewer left; they have an open request; or they have no suggested method and no time past the cutoff. For someone who has never answered, that last holds only if every method is ruled out for them. The overview counts the same people | Which reason is given, and the five whom the overview names |
| An extension is never shortened or taken away | Nobody can shorten or remove one, remove its holder's account, or change an address. A grant gives at least that long to everyone chosen, and changes nobody else's. The download has a line for each account whose extension ends after the cutoff, with its address and that day, and for no other. A participant is told the same last day | How those lines are written as CSV, that the Extensions screen lists the same people, and the limits on dates |
| While mail works, no round leaves news untold | When a turn looks for someone's news, it finds just what's true of them and untold, and none if they've moved. If there's any, it tries to send one notice that covers it all. Nothing counts as told unless the mail relay confirmed that notice. | When rounds run. That each looks for every participant's news, by today's date and data, despite overlaps, crashes and failing addresses. That news isn't told twice, but is told again if it stops being true and comes back, or if they get stuck afresh. The wording, the new invitation, and the figures that the team sees |
| A notice gives nothing away | It goes to its own participant's address alone, and nothing about another participant makes a difference to its news. It can't quote a replacement, step, ability, note or reason, since it's written from just the kinds of news, the old method's name, dates, whether they're invited and the site's address. Once someone deletes their answers, their record of mail has only news about their last day | That the fixed wording names nothing, and that a deletion also covers a notice that's on its way |
| A round changes nobody's answers, reports, progress or last day | Starting a round and saving a turn change none of the planner's data but the round's figures and the records of mail | That it does nothing to an account but renew an invitation |
| The team is in charge | No participant can change an ability, a step, a method, the cutoff, an extension or someone else's name, merge steps, turn notices on or off, or start a round. Nobody can reword an ability, or delete a method that's on offer or a step or an ability that's in use | Who may invite someone, disable an account or change a role. That the team's screens and download are refused to everyone else |

The proofs stop at these places:
- **The page.** They end at what the server replies, apart from the yes before “It worked”. What's drawn is only tested, by reading its figures back. So are the links in the navigation, and the keys in the method editor's step picker. It hasn't been tried with a real screen reader.
- **Refusals.** They say what a change does if it's accepted. Except for a merge, it's only tested that a fair one is accepted.
- **Stet's libraries.** They trust the store, that sign-in finds the right person, and that the list of accounts has each one once. They say nothing of a call that panics.
- **New features.** The proofs that participants learn nothing cover only the calls that src/secrecy.stet lists.
- **Timing.** They say nothing of how long a reply takes. An open page is only sent something when what it shows has changed.

The rules in src/state.stet are also checked on every change. src/model/ compares the server with a plain model on generated actions, and other tests cover stale screens, races, lost replies and crashes.

## Limits
- The planner doesn't control the portal. Download the extensions, and give them to whoever does. In that file, an address that starts with a sign such as + or - has a ' in front.
- It can't tell a reworded step from a different one. Rewording leaves people moved, so if they'll have to do something else, write a new step. And a step or an ability that's deleted and written again is a new one, so that doesn't undo an edit.
- A merge can't be undone, and the planner takes the team's word that the two steps are the same. It makes some people report again, as NOTES.md says.
- A notice counts as sent once the relay takes it, so a later bounce isn't seen. One that fails waits for the next round, and one that the relay never confirms may arrive twice. Participants can't opt out.
- An invitee's new invitation is a second mail, which is retried for three days as any invitation is. The team isn't shown if that one fails.
- Each of the team's screens reads every participant, which suits thousands of them and not millions.
- Deleted answers leave every screen at once, but may stay in the store's log and in backups.

## Reading the code
Start at src/state.stet, which has the data and its rules. src/matching.stet, src/ranking.stet and src/deadlines.stet decide what suits, what blocks and who needs longer, src/moves.stet tells the claims who has moved, src/merge/ has all that merges two steps, and src/access.stet says who may see a profile. src/news.stet, src/turns.stet, src/letters.stet and src/rounds.stet find, word and send the notices. Most other files in src/ export what the screens in site/src/ call.

The page uses Stet's look, data tables, sortable list, combobox, menus, dialogs and toasts. It leaves out three parts that might have fitted:
- Tabs, since Methods, Steps and Abilities are screens with their own addresses.
- MultiSelect, since a step's demands are easier to check when all the boxes show.
- A data table for the barriers, which have one order and too much detail for a row.

## Putting it online
Stet's pages are experimental, and `stet doc KNOWN.pages` lists their known bugs.

If you're upgrading from a release whose reports didn't save their steps, everyone who had moved has to report again, and is only mailed about it once notices are on. They start off, and the first round mails everyone who hasn't moved their last day. Take a backup before any upgrade, since an earlier release won't start on the data once this one has.

For a hosting service, run `stet release --verify --target x86_64-linux-gnu` and then `stet deploy docker`, which adds a Dockerfile and out/backup. Ship everything in out/, and give it these settings. `stet doc DEPLOY BACKUPS` has the rest.
- HOST=0.0.0.0 serves other machines, and PORT is 8080 by default. HOSTS lists the names that people call it by, separated by commas, such as notes.example.com or a router's nas.lan or nas.fritz.box. The server refuses any other, apart from an address or a local name such as localhost.
- STET_BEHIND_PROXY=https says that a proxy in front of it handles TLS. With no proxy, as on a local network, set it to `none`. Passwords and cookies then travel unencrypted.
- DATA is the folder that it saves in, which has to be on a disk that lasts. After the first start, set DATA_THERE=1, so that it won't start empty if that disk is missing. Back it up with `out/backup --from FOLDER --to NEW_FOLDER`, and never with cp.
- ADMIN_EMAIL and ADMIN_PASSWORD add an admin. Use an address that's yours, since its mail can reset the password. If no admin can sign in, a new address adds another.
- SMTP is the mail relay's HOST:PORT, and SMTP_LOGIN is user:password@HOST if it needs a login. MAIL_FROM is the sender's address, and SITE_URL is where a mail's links lead.
