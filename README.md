# Trail Checkpoint Challenge

A web app for timed hiking contests. An organizer sets a course of valleys and checkpoints, each with its points and a word posted at the spot. Marshals send teams off and check them in. Each team then types in its words, once, and sees its points, its valley bonuses, its late penalty and whether its last detour paid off. When the organizer closes the event, everyone sees the standings, the sheets and the words. NOTES.md has the rules.

    ADMIN_EMAIL=you@example.com ADMIN_PASSWORD=… stet run --watch    # http://127.0.0.1:8081
    stet prove --thorough && stet test --thorough --scripts          # needs Node 22.15 and Chromium

Those two settings add the first organizer, who invites marshals on the People screen. Hikers create their own accounts with a mailed code, which `stet run` prints. Organizers can demote or disable each other.

Start reading at share/scoring.stet, then src/rules.stet, which every change has to pass, and src/access.stet, which says who may see what. The screens are in site/src/.

## What's proved
- **Scoring.** Given the checkpoints that a team found, each scores once, a bonus takes a whole valley, any part of a late minute counts as a whole one, and the total is never below zero. A team that's back in time loses nothing.
- **Marking.** A checkpoint counts as found just when the word typed for it matches its own. What counts as a match is only tested.
- **Every change to saved data** keeps these rules:
  - Only an organizer changes an event or its words. An event never goes back a phase, its course, limit and penalty are fixed once it's underway, and nothing in it changes once it's closed.
  - Only a hiker enters a team, and only they change its entry.
  - Only a marshal or an organizer with no team in the event records times, while it's underway, and never a time in the future.
  - Only its captain hands in a team's sheet, once the team is back, and a sheet is never changed or removed.
- **Secrets.** Only two functions can open a saved word or sheet. Before the close, they answer a request for the correct words, or for another team's sheet, only from an organizer with no team in that event. That a team's request for its own sheet brings back nothing else, and that no reply gives a secret away in some other way, is only tested.

## What's only tested
All the rest, including everything on the page, that a score is worked out from the right sheet, words and times, the order of the standings, the detour's verdict, and what happens with two people at once, a lost reply or a crash. That each checkpoint has its own number, a valley and a word is checked on every change, and not proved.

The app can't stop teams from telling each other words, one person from using two accounts, or a former organizer from entering an event whose words they've seen. Everything at the desk needs a connection, so if that fails, note times on paper and enter them later.

## Parts
The desk, the standings and People are extra/data_table, and the dialogs, menus, toasts and icons are Stet's too. An event's sections are links and not widgets/tabs, since each has its own address. The desk's buttons aren't in a menu, since a marshal needs them in one press.

## Putting it online
Stet's pages are experimental.

For a hosting service, run `stet release --verify --target x86_64-linux-gnu` and then `stet deploy docker`, which adds a Dockerfile and out/backup. Ship everything in out/, and give it these settings. `stet doc DEPLOY BACKUPS` has the rest.
- HOST=0.0.0.0 serves other machines, and PORT is 8080 by default. HOSTS lists the names that people call it by, separated by commas, such as notes.example.com or a router's nas.lan or nas.fritz.box. The server refuses any other, apart from an address or a local name such as localhost.
- STET_BEHIND_PROXY=https says that a proxy in front of it handles TLS. With no proxy, as on a local network, set it to `none`. Passwords and cookies then travel unencrypted.
- DATA is the folder that it saves in, which has to be on a disk that lasts. After the first start, set DATA_THERE=1, so that it won't start empty if that disk is missing. Back it up with `out/backup --from FOLDER --to NEW_FOLDER`, and never with cp.
- ADMIN_EMAIL and ADMIN_PASSWORD add an organizer. Use an address that's yours, since its mail can reset the password. If no organizer can sign in, a new address adds another.
- SMTP is the mail relay's HOST:PORT, and SMTP_LOGIN is user:password@HOST if it needs a login. MAIL_FROM is the sender's address, and SITE_URL is where a mail's links lead.
