# Trail Checkpoint Challenge

A web app for timed hiking contests. An organizer sets a course of valleys and checkpoints, each with its points and a word posted at the spot. If a sign has to be replaced by a spare, its checkpoint can be given a second word, and either one proves it. Marshals send the numbered teams off and check them in. Each team then has a few minutes to type in its words, once, and sees its points, its valley bonuses, its late penalty and whether its last detour paid off. When something goes wrong on the hill, an organizer can void a checkpoint, allow one for a team, credit time or disqualify a team, each with a reason that stays on the record. When the organizer closes the event, everyone sees the standings, the sheets, the words and the rulings. NOTES.md has the rules.

    ADMIN_EMAIL=you@example.com ADMIN_PASSWORD=… stet run --watch    # http://127.0.0.1:8081
    stet prove --thorough && stet test --thorough --scripts          # needs Node 22.15 and Chromium

Those two settings add the first organizer, who invites marshals on the People screen. Hikers create their own accounts with a mailed code, which `stet run` prints. Organizers can demote or disable each other.

Start reading at share/scoring.stet and share/decisions.stet, then src/rules.stet, which every change has to pass, and src/access.stet, which says who may see what. The screens are in site/src/. Two files are only for proofs: src/on_record.stet says what a reply should hold, and src/secrecy.stet proves that none gives a secret away.

## What's proved
The proofs are about calls that reply or refuse, and not ones that panic. They trust Stet's store, and sign-in to say who is calling. They stop at the server's reply, so what the page draws is only tested.

- **Scoring.** Each checkpoint scores once, a bonus takes a whole valley, any part of a late minute counts as a whole one, and the total is never below zero. A team that's back in time loses nothing.
- **What a score is made from.** A breakdown has that team's saved number, sheet and times in that event, and is scored by the event's saved words, course, limit and penalty, and the rulings in force. A checkpoint counts just when it isn't void, and either the word typed for it matches its first word or its second, if it has one, or it's allowed for that team. A bonus needs only the checkpoints that aren't void, and at least one. The time taken is the time out less the credits, and never below zero. A revoked ruling plays no part, and with none in force a day scores as it did before there were rulings. The saved sheet is the one that the captain sent, a saved word is the one that the organizer typed, and Send off and Check in save the server's time. What counts as a match is only tested, and so is saving a corrected time, or the points, bonuses and terms that an organizer typed.
- **Second words.** A checkpoint's form saves both words as they were typed, and no second only if that box has nothing but spaces. An edit is taken only if it began from the saved words, and it leaves as it was any word that the organizer didn't edit, along with every other checkpoint's. Giving a checkpoint its second word while the event is underway, with the first left alone, lowers no total on a breakdown or in the standings. That a fair second word is taken, and that an earlier release's words open with no second, are only tested.
- **Handing in.** While the event is underway, a team's first sheet is taken just when the team is back, the second when it's due hasn't passed, and it names only the course's checkpoints. The team then gets its breakdown.
- **When a sheet is due.** Checking a team in, typing in its return or giving it more time makes its sheet due the event's full period from that second. Correcting a return doesn't move it. More time is only given to a team that's back with no sheet in, and leaves its times as they were. The captain is sent the due time that's enforced. That a fair request for more time is granted, and the due time that the desk is sent, are only tested.
- **Making a ruling.** One is taken just when an organizer with no team in the event gives a readable reason while it's underway, and the checkpoint is on the course and not void, or the team is in the event. To be allowed a checkpoint, a team needs a sheet in that hasn't proved it, and to be credited it has to be back. Only a credit is taken when the same is already in force. The record then gains just that ruling, with the reason, the caller and the server's time, and a credit leaves every team's times as they were. Such an organizer can revoke a ruling just when it's in force, which is recorded in the same way. What counts as readable is only tested.
- **The record** that's sent has every ruling on the course or on a team, in the order of their numbers, with its own reasons, authors' names and times. That the numbers go up as rulings are made, that none is listed twice, and the team's name beside each are only tested.
- **The standings** have each team that has a sheet and isn't disqualified once, and no other, with its own number, score and time taken. A higher total is ahead, less time taken breaks a tie, and level teams share a place. The teams listed as disqualified are just those that are. That each is listed once, and the list of teams with no sheet, are only tested.
- **The detour** is said to have paid off just when the real total is higher than the total without that checkpoint and those minutes, and to have cost points just when it's lower. One whose checkpoint wasn't proved never pays off, and one never costs points if the team was back in time. That the page passes in the right breakdown, with its rulings, is only tested.
- **Secrets.** Until an event closes, anyone but an organizer with no team in it gets the same replies and refusals whatever is on the other teams' sheets, whatever has been ruled on those teams, and whatever the words, first or second, and the reasons are. All that they can learn is which sheets are in, which checkpoints are void, what's in force on their own team and whether a ruling has ever named it, and, once their own sheet is in, which of its words are right. After the close, everyone gets the words, the standings, any team's sheet and the record.
  - This covers the calls that src/secrecy.stet lists, which today are all those about events, courses, teams, the desk, sheets, results and rulings. Add each new one there. The calls about accounts and people are only tested, and so is that a call doesn't copy a word, a sheet or a reason that it's sent into a row that others can see. Nothing checks how long a reply takes, and anyone whose page is open can tell that something was saved, though not what.
  - Whatever is added later, only three functions and the rules can open a saved word, sheet or reason. Those three give the words, a rival's sheet or a reason only to someone who may see them. What a ruling decided isn't locked up in that way.
- **Accounts.** A marshal or an organizer with a team in an event that hasn't closed is refused the permission that it takes to invite or disable someone, or change their role.
- **Former organizers.** Only one function changes a role. When that's an organizer's, it records them in every event that hasn't closed, and it records nobody else. That someone who isn't recorded can still enter is only tested.
- **Every change to saved data** keeps these rules:
  - Only an organizer with no team in an event changes it or its words. An event never goes back a phase, and its course, limit, penalty and time for handing in are fixed once it's underway. Once it's closed, its details, course, words, teams and sheets don't change, except that a team with no number may be given one. Scores aren't saved, so a release that scores differently would change past results.
  - Every checkpoint has a number of its own, a valley and a word, and no two in an event have words that match, whether first or second.
  - A valley is in its course only once. For a new valley, that its id is unused is checked on every call.
  - Only a hiker enters a team, and only they change its entry, which is fixed while it has a start recorded. No team takes a name that another in the event has. Which names count as the same is only tested.
  - Nobody enters an event while they're an organizer, or if it has recorded them as a former one, and that record lasts as long as the event.
  - A team enters with a number, which never changes, and which no other team in its event has had. That the numbers go up from 1, and that every team from an earlier release gets one, are only tested.
  - Only a marshal or an organizer with no team in the event records times or moves when a team's time for handing in began, and only while it's underway. No start or return is in the future.
  - Only its captain hands in a team's sheet, once the team is back and no later than it's due, and a sheet is never changed or removed.
  - Only an organizer with no team in the event makes or revokes a ruling, and only while it's underway. No ruling is edited or removed, and nor is its revocation. A team that a ruling names is never withdrawn.

Rows that another release saved are tested as the server starts, for the rules about checkpoints' and teams' numbers, valleys and being back, that each checkpoint has a word, and that no two teams in an event have exactly the same name. The other rules only see changes.

## What's only tested
All the rest, including everything on the page, the other rules about accounts and roles, the warning before a close, what an event needs before it can start, that a removed checkpoint's number isn't used again, and what happens with two people at once, a ruling that arrives after its sender is demoted, a lost reply or a crash. That only staff can set someone else's name is checked on every change, and not proved.

The standings, a score with rulings, the detour's verdict and the matching of words, second words and names are also compared with plain models on drawn input. An event's screens are measured in Chromium with the longest text that's allowed, and with names that reverse text. Scenes start the server on rows in an earlier release's types, and a script starts the built server on a repeated name. Scenes that are played twice, with different secrets, try the routes as a rival, a marshal, a visitor, and a captain who has since been made an organizer.

The app can't stop teams from telling each other words, one person from using two accounts, or a team from using its time for handing in to visit a checkpoint near the finish. Roles that were held before the app began to record former organizers can't be known, so someone who had already been made a hiker by then can still enter an event whose words they saw. Everything at the desk needs a connection, so if that fails, note times on paper and enter them later.

## Parts
The desk, the standings, the record of rulings and People are extra/data_table, a ruling's team is picked with widgets/combobox, and the dialogs, menus, toasts and icons are Stet's too. A checkpoint is picked from a plain select, as it is for a detour, since a course is short enough to scroll. An event's sections are links and not widgets/tabs, since each has its own address. The desk's buttons aren't in a menu, since a marshal needs them in one press.

## Putting it online
Stet's pages are experimental.

For a hosting service, run `stet release --verify --target x86_64-linux-gnu` and then `stet deploy docker`, which adds a Dockerfile and out/backup. Ship everything in out/, and give it these settings. `stet doc DEPLOY BACKUPS` has the rest. Take a backup before you start this on data from before teams had numbers, since it numbers them as it starts, and the earlier release won't open the data after that. Nor will a release from before rulings open data that has one. Words are saved in a new form since there were second words, so going back to a release from before those takes a backup too, even if no checkpoint has one.
- HOST=0.0.0.0 serves other machines, and PORT is 8080 by default. HOSTS lists the names that people call it by, separated by commas, such as notes.example.com or a router's nas.lan or nas.fritz.box. The server refuses any other, apart from an address or a local name such as localhost.
- STET_BEHIND_PROXY=https says that a proxy in front of it handles TLS. With no proxy, as on a local network, set it to `none`. Passwords and cookies then travel unencrypted.
- DATA is the folder that it saves in, which has to be on a disk that lasts. After the first start, set DATA_THERE=1, so that it won't start empty if that disk is missing. Back it up with `out/backup --from FOLDER --to NEW_FOLDER`, and never with cp.
- ADMIN_EMAIL and ADMIN_PASSWORD add an organizer. Use an address that's yours, since its mail can reset the password. If no organizer can sign in, a new address adds another.
- SMTP is the mail relay's HOST:PORT, and SMTP_LOGIN is user:password@HOST if it needs a login. MAIL_FROM is the sender's address, and SITE_URL is where a mail's links lead.
