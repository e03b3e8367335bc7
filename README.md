# Trail Checkpoint Challenge

This is a web app for running timed hiking contests. An **organizer** sets a course of valleys and checkpoints, each with its points and a word on a sign. **Marshals** record when each team leaves and returns. Each team's **captain** then types the words that it collected on a sheet, and the app adds up the points, gives a bonus for each whole valley and takes off a penalty for lateness.

SPEC.md is the owner's brief, and NOTES.md has the rules in detail.

## Run a small event
Start the server from this folder. The two settings add the first organizer.

    ADMIN_EMAIL=olga@example.com ADMIN_PASSWORD=a-long-password stet run --watch

1. **Create the event.** Open http://127.0.0.1:8081, and sign in with that address and password. Press *New event*, and call it Spring Round. Give it today's date, a time limit of 60 minutes and 2 points lost per late minute, and press *Create event*.
2. **Set the course.** With *New valley*, add Mosedale with a bonus of 30. With *New checkpoint*, add Bridge, for 10 points and the word `bracken`, and then Falls, for 20 points and the word `dipper`. Press *Open entries* and then *Start the event*, and confirm each.
3. **Enter a team.** Open the same address in a private window, and press *Create an account*. Join as ann@example.com, with the code that the server prints in place of a mail. Open Spring Round, press *Enter a team*, and enter the Goats.
4. **Time it.** In the organizer's window, open *Marshal's desk*. Press *Send off* for the Goats, and then *Check in* straight away.
5. **Hand in its sheet.** Ann's screen now has a box for each checkpoint. Type `bracken` at Bridge and `heron` at Falls, press *Hand in sheet*, and confirm. Her breakdown shows that only the first is right, for a total of 10.
6. **Add a late team.** Sign Ann out, join as bo@example.com, and enter the Hares. At the desk, press their pencil, and save that they left yesterday at 09:00:00 and returned at 10:04:30. As Bo, hand in `bracken` and `dipper`.
7. **Close the event.** As the organizer, open *Course*, press *Close the event*, and confirm. *Results* now shows everyone these standings.

| Team | Time taken | Checkpoints | Bonuses | Penalty | Total |
|-|-|-|-|-|-|
| 1. Team 2 Hares | 1:04:30 | 30 | +30 | −10 | 50 |
| 2. Team 1 Goats | under a minute | 10 | 0 | 0 | 10 |

The Hares were four and a half minutes late, which counts as five. What you entered is saved in data/, so delete that folder to start again.

At a real event, you invite the marshals on the *People* screen, and open entries ahead of the day. If a sign is replaced by a spare, you can give its checkpoint a second word. If a sheet is overdue, a marshal can press *More time*. If something goes wrong on the hill, the *Rulings* screen lets you void a checkpoint, allow one for a team, credit time or disqualify a team.

## Limits
Before the day, an organizer should know these.
- An organizer's printout of the course has the words on it, so don't hand it to the teams.
- Punctuation counts as spelling, so "raven." doesn't match "raven".
- Removing a checkpoint asks no question, and can't be undone.
- Corrections to times and words leave no record, though they can change the winner.
- A marshal can disable a captain who is back, which stops them from handing in.
- A call begun just before a demotion may be answered for 2 to 3 seconds more.
- The app can't stop teams from sharing words, one person from using two accounts, or a team from visiting a nearby checkpoint in its time for handing in.
- Look-alike letters from another alphabet count as different, and some characters that count may look blank. So go by a team's number.
- Someone who stopped being an organizer before the app began to record that can still enter an event whose words they saw.
- Scores aren't saved, so a release that scores differently also changes past results.
- The browser's developer tools can show a sheet that isn't in, so a captain should sign out of a borrowed phone.

A marshal should know these.
- Rows move on a desk that's sorted by status, so a second tap can time another team.
- The desk needs a connection, and a press is saved with the time when it reaches the server. A delay of over 5 seconds gets a warning, unless the page is closed or reloaded first. A shorter one can still cost a late minute.
- A press that can't reach the server for 30 seconds isn't saved. You're told so, but not when you pressed, so in an outage note the times on paper.
- A typed time is read in the device's time zone. In the hour that repeats when the clocks go back, it's taken as the first of the two.

## What's proved
The compiler proves these for every input. The proofs stop at the server's reply, trust Stet's store and sign-in, and say nothing of a call that panics.

- **Scores.** A checkpoint scores once, and just when it isn't void and the team typed either of its words there or was allowed it. A bonus takes all of a valley's checkpoints that aren't void, and at least one. Credits come off the time, any part of a late minute counts as a whole one, and no total is below zero. A score comes from that team's saved sheet and times, the event's saved course and the rulings in force. Adding a second word on the day lowers no total.
- **Standings.** They list, once, each team that has a sheet in and isn't disqualified, and no other. A higher total is ahead, less time taken breaks a tie, and level teams share a place. The disqualified list has just the disqualified teams.
- **The detour.** It gets a verdict just when its minutes fit in the team's time out, before any credit. It paid off if the total is higher than it would be without that checkpoint and those minutes, and cost points if it's lower.
- **Words and times.** A checkpoint's words are saved as they were typed, and an edit is refused if they've changed since it began. Send off and Check in save the server's time. Recording a return or giving more time starts the full time for handing in, and correcting a return doesn't move it.
- **Sheets.** While the event is underway, a team's first sheet is taken just when the team is back, the sheet isn't overdue and it names only the course's checkpoints. Only its captain hands it in. It's saved as it was sent, and never changes.
- **Rulings.** Only an organizer with no team in the event makes or revokes one, and only while it's underway. One that meets the conditions in NOTES.md is always taken, and no other is. The record lists each with its reason, author and time, and none is edited or removed. A team that one names is never withdrawn.
- **Secrets.** Until the close, no reply or refusal hints at the words, what's on a rival's sheet, a ruling on a rival or any reason, except to an organizer with no team in the event. A captain who has handed in does learn which of their own words are right. After the close, everyone who is signed in gets them all. This covers the calls in src/secrecy.stet, which are all but those about accounts and people.
- **Events.** Only an organizer with no team in an event changes it, and it never goes back a phase. Its course, time limits and penalty are fixed once it's underway. After the close nothing in it changes, except that an old team may be given a number. No change gives two checkpoints the same number or word, leaves one without a valley or a word, or repeats a valley. That a new valley's id is unused is checked on every call.
- **Teams.** Only a hiker enters a team, and not one who has been an organizer since the event was created. Its name is unlike the others', and its number is its own for good. Only its captain changes its entry, and not while it has a start recorded. Only a marshal or an organizer with no team in the event records its times, and none is in the future.
- **Roles.** Nobody who has a team in an event that hasn't closed can invite or disable anyone, or change a role.

An earlier release's data may not meet all of these. As it starts, the server checks only that no checkpoint, valley, team number or exact team name is repeated, that each checkpoint has a valley and a word, and that a team whose sheet is in is back.

## What's only tested
Everything else is only tested, including these.
- All that the page shows, keeps and sends is tested by scenes, which run it against the real server. That includes the search, and the figures that it gives the detour's verdict. The layout is measured only in Chromium, with its usual fonts and text size.
- The proofs take on trust which words and names match, and which text can be read. Tests compare the matching, the scores and the standings with plain models.
- Except where it says so above, the proofs don't say that a fair request is taken, that it's saved as it was typed, or that saving one thing leaves the rest alone.
- They don't cover the list of teams with no sheet, the names in the disqualified list and the record, that the record has nothing extra, the due time that the desk shows, or that numbers go up from 1.
- Tests cover the other rules about accounts and roles, two people acting at once, lost replies, crashes and starting on old data. That only staff set someone else's name is checked on every change.
- Tests check that the calls about accounts give no secret away, and that no call copies one to where others can see it. Nothing checks how long a reply takes, and an open page can tell that something was saved.

## Working on the code
These two commands run the proofs and the tests. The tests need Node 22.15 and Chromium.

    stet prove --thorough
    stet test --thorough --scripts

Start reading at share/scoring.stet and share/decisions.stet. Then read src/rules.stet, which every change to saved data has to pass, and src/access.stet, which says who may see what. The screens are in site/src/. In src/, on_record.stet, secrecy.stet and second_word_proofs.stet are only for proofs, and each new call belongs in secrecy.stet. The tests' helpers are in src/fixtures.tests, and src/example.tests plays the event above.

The tables, the picker of teams, and the dialogs, menus, toasts and icons are Stet's own parts. A few others were left on purpose.
- On a tablet, the desk has two-line rows, since the table's cards put the buttons far below the number.
- The desk's buttons aren't in a menu, since a marshal needs them in one press, and its warnings aren't toasts, which would cover them.
- A checkpoint is picked from a plain select, since a course is short enough to scroll.
- An event's sections are links and not tabs, since each has its own address.

## Putting it online
Stet's pages are experimental.

For a hosting service, run `stet release --verify --target x86_64-linux-gnu` and then `stet deploy docker`, which adds a Dockerfile and out/backup. Ship everything in out/, and give it these settings. `stet doc DEPLOY BACKUPS` has the rest.
- HOST=0.0.0.0 serves other machines, and PORT is 8080 by default. HOSTS lists the names that people call it by, separated by commas, such as notes.example.com or a router's nas.lan or nas.fritz.box. The server refuses any other, apart from an address or a local name such as localhost.
- STET_BEHIND_PROXY=https says that a proxy in front of it handles TLS. With no proxy, as on a local network, set it to `none`. Passwords and cookies then travel unencrypted.
- DATA is the folder that it saves in, which has to be on a disk that lasts. After the first start, set DATA_THERE=1, so that it won't start empty if that disk is missing. Back it up with `out/backup --from FOLDER --to NEW_FOLDER`, and never with cp.
- ADMIN_EMAIL and ADMIN_PASSWORD add an organizer, who is always named "Organizer". Use an address that's yours, since its mail can reset the password. If no organizer can sign in, a new address adds another.
- SMTP is the mail relay's HOST:PORT, and SMTP_LOGIN is user:password@HOST if it needs a login. MAIL_FROM is the sender's address, and SITE_URL is where a mail's links lead.

Take a backup before you upgrade. A release from before team numbers, rulings or second words may not open data that this one has run on, so going back takes that backup.
