# Way In

A planner for retiring a sign-in method without shutting anyone out.

- **The accessibility team** describes each replacement as a list of steps, and says what each step demands. It sees which steps block the most people, how many more would get in if one were mended or a draft were offered, and who needs an extension past the cutoff.
- **Participants** tick what they can do, and see only the methods that suit them. They report that one worked or where they got stuck, and can ask for more time.

NOTES.md has the rules, and the questions that the brief leaves open.

## Starting it
    ADMIN_EMAIL=you@example.com ADMIN_PASSWORD=a-long-password stet run --watch

Open http://127.0.0.1:8081 and sign in. The overview says what to do next, and Methods offers five common ones to start from. Anyone else who creates an account is a participant, and `stet run` prints the code that it would mail them. To allow only invitations, see share/joining.stet. Admins add people to the team under Accounts, and can demote or disable each other. The tests and `stet run` need Node 22.15 or later.

## What's proved and what's tested
`stet prove` checks the middle column, and `stet test --scripts` the last.

| Rule | Proved | Only tested |
|-|-|-|
| A suggested method never has a step that the person can't do | From someone's answers and setbacks, every method on offer whose steps they can all do is suggested, and no other. Each is judged by all its saved steps | That their ticks are saved as given, and that their own plan is what's drawn |
| Each blocked person counts once per step | Given the participants and the steps, each step's count is the number of people whom it blocks, and the largest comes first | Finding those people and steps, the rank numbers, and the other figures |
| Nobody is marked as moved until they report success | Someone counts as moved only if their profile has a success with a method that's on offer and suits them. No mutation can change anyone else's profile | That only “It worked” records a success |
| Participants never see one another's answers | Changing someone else's profile makes no difference to a participant's plan or questions. Only two functions can open a profile: one for its owner, and one that takes a member of the team | That no other route gives anything away |
| Nobody at risk is overlooked | Someone who hasn't moved needs an extension if they have 14 days or fewer left, have an open request, or have no method and no extension | That the screens list those people |
| The team is in charge, and keeps its word | No mutation lets a participant change an ability, a step, a method or a date. None shortens an extension, rewords an ability, or deletes a method that's on offer | That the team's screens and download are refused to everyone else, and the limits on dates |

That every step and ability in use exists is checked on every change. Nothing about the page is proved. Tests read its figures back, and cover stale screens, races, lost replies and crashes. It hasn't been tried with a real screen reader.

## Limits
- The planner doesn't control the portal. Download the extensions, and give them to whoever does.
- It mails only invitations, codes and password links. Participants see an extension or a new method when they next open it.
- Each of the team's screens reads every participant, which suits thousands of them and not millions.
- Deleted answers leave every screen at once, but may stay in the store's log and in backups.

## Reading the code
Start at src/state.stet, which has the data and its rules. src/matching.stet, src/ranking.stet and src/deadlines.stet decide what suits, what blocks and who needs longer, and src/access.stet says who may see a profile. Most other files in src/ export what the screens in site/src/ call.

The page uses Stet's look, data tables, sortable list, combobox, menus, dialogs and toasts. It leaves out three parts that might have fitted:
- Tabs, since Methods, Steps and Abilities are screens with their own addresses.
- MultiSelect, since a step's demands are easier to check when all the boxes show.
- A data table for the barriers, which have one order and too much detail for a row.

## Putting it online
Stet's pages are experimental, and `stet doc KNOWN.pages` lists their known bugs.

For a hosting service, run `stet release --verify --target x86_64-linux-gnu` and then `stet deploy docker`, which adds a Dockerfile and out/backup. Ship everything in out/, and give it these settings. `stet doc DEPLOY BACKUPS` has the rest.
- HOST=0.0.0.0 serves other machines, and PORT is 8080 by default. HOSTS lists the names that people call it by, separated by commas, such as notes.example.com or a router's nas.lan or nas.fritz.box. The server refuses any other, apart from an address or a local name such as localhost.
- STET_BEHIND_PROXY=https says that a proxy in front of it handles TLS. With no proxy, as on a local network, set it to `none`. Passwords and cookies then travel unencrypted.
- DATA is the folder that it saves in, which has to be on a disk that lasts. After the first start, set DATA_THERE=1, so that it won't start empty if that disk is missing. Back it up with `out/backup --from FOLDER --to NEW_FOLDER`, and never with cp.
- ADMIN_EMAIL and ADMIN_PASSWORD add an admin. Use an address that's yours, since its mail can reset the password. If no admin can sign in, a new address adds another.
- SMTP is the mail relay's HOST:PORT, and SMTP_LOGIN is user:password@HOST if it needs a login. MAIL_FROM is the sender's address, and SITE_URL is where a mail's links lead.
