# Trail Checkpoint Challenge

A web app for timed hiking contests. An organizer sets a course of valleys and checkpoints, each with its points and a word posted at the spot. If a sign has to be replaced by a spare, its checkpoint can be given a second word, and either one proves it. Marshals send the numbered teams off and check them in. Each team then has a few minutes to type in its words, once, and sees its points, its valley bonuses, its late penalty and whether its last detour paid off. When something goes wrong on the hill, an organizer can void a checkpoint, allow one for a team, credit time or disqualify a team, each with a reason that stays on the record. When the organizer closes the event, everyone sees the standings, the sheets, the words and the rulings. NOTES.md has the rules.

    ADMIN_EMAIL=you@example.com ADMIN_PASSWORD=… stet run --watch    # http://127.0.0.1:8081
    stet prove --thorough && stet test --thorough --scripts          # needs Node 22.15 and Chromium

Those two settings add the first organizer, who invites marshals on the People screen. Hikers create their own accounts with a mailed code, which `stet run` prints. Organizers can demote or disable each other.

Start reading at share/scoring.stet and share/decisions.stet, then src/rules.stet, which every change has to pass, and src/access.stet, which says who may see what. The screens are in site/src/. Two files are only for proofs: src/on_record.stet says what a reply should hold, and src/secrecy.stet proves that none gives a secret away.

## What's proved
These limits apply to every rule below.
- The proofs stop at the server's reply, so what the page shows, keeps and sends is only tested. They trust Stet's store, and sign-in to say who is calling, and say nothing of a call that panics.
- Which words match, which names count as the same and which reasons can be read are only tested.
- Unless a rule says so, it's only tested that a fair request is taken, and that saving one thing leaves the rest alone, such as another team's times.

### Scores
- **Scoring.** Each checkpoint scores once, and a bonus takes a whole valley. Any part of a late minute counts as a whole one, and a team that's back in time loses nothing. A total is never below zero.
- **What a score is made from.** A breakdown has that team's saved number, sheet and times. It's scored by the event's saved words, course, limit and penalty, and the rulings in force.
- **What counts.** A checkpoint counts if the team typed either of its words there, or it's allowed for that team, and not otherwise. A void one never counts. A bonus needs all of the valley's checkpoints that aren't void, and at least one.
- **Rulings in a score.** The time taken is the time out less the credits, and never below zero. A revoked ruling plays no part. With none in force, the words and the times alone give the score.
- **A second word costs nobody.** Adding one to a checkpoint that had none, while the event is underway, lowers no total. Changing or removing a word can.
- **The standings** list each team that has a sheet in and isn't disqualified once, with its own number, score and time taken, and no other team. A higher total is ahead, less time taken breaks a tie, and level teams share a place.
- **The disqualified list** has every disqualified team and no other. That each is there once, under its own name and number, is only tested, and so is the list of teams with no sheet.
- **The detour** gets a verdict just when its minutes are no more than the team's time out, before any credit. It paid off if the real total is higher than the total without that checkpoint and those minutes, and cost points if it's lower. It never pays off if its checkpoint didn't count, and never costs points if the team was back in time. The page works this out, and that it starts from the right breakdown and rulings is only tested.

### What's saved
- **Words.** A checkpoint's form saves both words as they were typed, and a second box with only spaces means none. An edit is refused if the words have changed since it began. It leaves alone any word that wasn't edited, and every other checkpoint's. Saving the points, bonuses and terms is only tested, and so is that an earlier release's words open with no second.
- **Times.** Send off and Check in save the server's time, and reply with the time that they saved. That a corrected time is saved as it was typed is only tested.
- **Handing in.** While the event is underway, a team's first sheet is always taken if the team is back, the sheet isn't overdue, and it names only the course's checkpoints. Any other is refused. It's saved as the captain sent it, and the team then gets its breakdown.
- **When a sheet is due.** Checking a team in, typing in its return or giving it more time starts the event's full time for handing in. Correcting a return doesn't move it. More time only goes to a team that's back with no sheet in, and leaves its times as they were. The captain is sent the due time that's enforced. The one that the desk is sent is only tested.
- **Making a ruling.** While the event is underway, an organizer with no team in it can always make one, with a readable reason, if these hold, and not otherwise:
  - Any team that it names is in the event, and any checkpoint is on the course and isn't void.
  - To be allowed a checkpoint, the team has a sheet in that hasn't proved it. To be credited time, it's back.
  - The same ruling isn't already in force, unless it's a credit.
- **Recording a ruling.** The record gains just that ruling, with its reason, its author and the server's time. A credit changes no team's recorded times. Such an organizer can revoke any ruling that's in force, and no other, and that's recorded in the same way.
- **The record** lists every ruling in order of number, with its own reasons, authors and times. It's only tested that the numbers go up as rulings are made, that nothing extra is listed, and that the team's name beside each is right.

### Secrets
Until an event closes, its words, other teams' sheets, the rulings on other teams and all reasons are kept from everyone but an organizer with no team in it. No reply or refusal hints at them. All that anyone else can learn is which sheets are in, which checkpoints are void, what's in force on their own team, whether a ruling has ever named it and, once their own sheet is in, which of its words are right. After the close, everyone who is signed in gets the words, the standings, every sheet and the record.
- This covers the calls that src/secrecy.stet lists, which today are all but those about accounts and people. Add each new one there.
- It's only tested that those other calls give nothing away, and that no call copies a word, a sheet or a reason that it's sent to where others can see it.
- Nothing checks how long a reply takes, and anyone whose page is open can tell that something was saved, though not what.
- Even in code that's added later, only three functions and the rules about saved data can open a saved word, sheet or reason. The three give a secret only to someone who may see it. What a ruling decided isn't locked up in that way.

### Roles
- A marshal or an organizer who has a team in an event that hasn't closed can't invite or disable anyone, or change a role.
- When an organizer's role is changed, every event that hasn't closed records them as a former organizer, for as long as the event lasts. No other change of role records anyone.
- Nobody enters an event while they're an organizer, or if it has recorded them as a former one.

### Every change to saved data
- Only an organizer with no team in an event changes it or its words.
- An event never goes back a phase. Once it's underway, its course, limit, penalty and time for handing in are fixed.
- Once it's closed, its details, course, words, teams and sheets don't change, except that a team with no number may be given one. Scores aren't saved, so a release that scores differently changes past results.
- Every checkpoint has a number of its own, a valley and a word. No two in an event share a word, first or second.
- A valley is in its course only once. That a new valley's id is unused is checked on every call.
- Only a hiker enters a team. Only its captain changes its name or walkers, and not while it has a start recorded. No team takes a name that another in the event has.
- A team enters with a number that no other team in its event has had, and it never changes. That the numbers go up from 1, and that every team from an earlier release gets one, are only tested.
- Only a marshal or an organizer with no team in the event records times or gives more time for a sheet, and only while it's underway. No start or return is in the future.
- Only its captain hands in a team's sheet, once the team is back and no later than it's due. A sheet is never changed or removed.
- Only an organizer with no team in the event makes or revokes a ruling, and only while it's underway. No ruling or revocation is edited or removed. A team that a ruling names is never withdrawn.

Data that an earlier release saved may not meet all of these. As it starts, the server checks only that no checkpoint, valley or team number is repeated, that each checkpoint has a valley and a word, that a team whose sheet is in is back, and that no two teams in an event have exactly the same name.

## What's only tested
All the rest, including everything on the page, the other rules about accounts and roles, the warning before a close, what an event needs before it can start, that a removed checkpoint's number isn't used again, and what happens with two people at once, a ruling that arrives after its sender is demoted, a lost reply or a crash. That only staff can set someone else's name is checked on every change, and not proved.

The standings, a score with rulings, the detour's verdict and the matching of words, second words and names are also compared with plain models on drawn input. So is the search for teams, on every word that their rows show. An event's screens are measured in Chromium with the longest text that's allowed, and with names that reverse text. The desk is measured at every tenth pixel of width from 360 to 1,440, with a mouse and with a touch screen, but only in Chromium, with its usual fonts and text size. Scenes start the server on rows in an earlier release's types, and a script starts the built server on a repeated name. Another types and presses in the built page on a slow first load. Scenes that are played twice, with different secrets, try the routes as a rival, a marshal, a visitor, and a captain who has since been made an organizer.

Spaces, Unicode's control, format and default-ignorable characters, U+2800 and U+FFFC don't count in a word or a name, even on a sheet from an earlier release. Other characters may still look blank in some fonts, and those count.

The app can't stop teams from telling each other words, one person from using two accounts, or a team from using its time for handing in to visit a checkpoint near the finish. Roles that were held before the app began to record former organizers can't be known, so someone who had already been made a hiker by then can still enter an event whose words they saw.

A sheet's words stay in the browser's storage until it's handed in or its captain signs out. The app shows them to nobody else, but the browser's developer tools would, so a captain should sign out of a borrowed phone.

Everything at the desk needs a connection, and a Send off or Check in is saved with the time when it reaches the server.
- One that's confirmed more than 5 seconds after the press gets a warning with both times, for the marshal to correct. A shorter delay gets none, though it can still tip a team into a late minute.
- The time of the press is by the device's clock, which may be wrong. Only that marshal sees the warning, on that device, and it's erased if they sign out or someone else signs in there.
- There's no warning if the page is closed or reloaded before the press is confirmed.
- A press that can't reach the server for 30 seconds isn't saved. The marshal is told so, but not when they pressed, so in a long outage note times on paper and enter them later.

## Parts
The desk, the standings, the record of rulings and People are extra/data_table, a ruling's team is picked with widgets/combobox, and the dialogs, menus, toasts and icons are Stet's too. The desk and the standings use the table's search box with a rule of their own, in site/src/team_table.stet. Between a phone's cards and the full table, site/src/desk_screen.css gives each of the desk's rows two lines. It doesn't use the table's cards there, since those are over twice as tall, and put the buttons far below the number. A checkpoint is picked from a plain select, as it is for a detour, since a course is short enough to scroll. An event's sections are links and not widgets/tabs, since each has its own address. The desk's buttons aren't in a menu, since a marshal needs them in one press. The warning of a late press isn't a toast, since several would pile up over those buttons, where these scroll in a strip of their own.

## Putting it online
Stet's pages are experimental.

For a hosting service, run `stet release --verify --target x86_64-linux-gnu` and then `stet deploy docker`, which adds a Dockerfile and out/backup. Ship everything in out/, and give it these settings. `stet doc DEPLOY BACKUPS` has the rest. Take a backup before you start this on data from before teams had numbers, since it numbers them as it starts, and the earlier release won't open the data after that. Nor will a release from before rulings open data that has one. Words are saved in a new form since there were second words, so going back to a release from before those takes a backup too, even if no checkpoint has one.
- HOST=0.0.0.0 serves other machines, and PORT is 8080 by default. HOSTS lists the names that people call it by, separated by commas, such as notes.example.com or a router's nas.lan or nas.fritz.box. The server refuses any other, apart from an address or a local name such as localhost.
- STET_BEHIND_PROXY=https says that a proxy in front of it handles TLS. With no proxy, as on a local network, set it to `none`. Passwords and cookies then travel unencrypted.
- DATA is the folder that it saves in, which has to be on a disk that lasts. After the first start, set DATA_THERE=1, so that it won't start empty if that disk is missing. Back it up with `out/backup --from FOLDER --to NEW_FOLDER`, and never with cp.
- ADMIN_EMAIL and ADMIN_PASSWORD add an organizer. Use an address that's yours, since its mail can reset the password. If no organizer can sign in, a new address adds another.
- SMTP is the mail relay's HOST:PORT, and SMTP_LOGIN is user:password@HOST if it needs a login. MAIL_FROM is the sender's address, and SITE_URL is where a mail's links lead.
