# Reviews

## 2027-01-09, at 9b02a54
I read the server and the page, and tried the built server by its calls and in Chromium, and in scenes. That covered a stranger, a rival, a marshal and an organizer demoted with the course open; eight sheets sent at once; lost replies, outages and a kill; two teams on one phone; half-typed, ancient and repeated-hour times; words in several scripts; detours with odd minutes and a void checkpoint; and data that the first release (81e2f63) wrote. With 999 checkpoints, second words and 300 teams, the results took 1.2 s.

I found no wrong sum, wrong place or leaked secret, and two bugs.

### Bugs
**1. A captain's typed words are erased though they never signed out.**
- Input: a team is back, and its captain types "bracken" and "dipper" on the sheet. Their session ends. They reload the page, and sign in again. I ended the session in three ways, each with this result: it ran out, 30 days after they signed in (in a scene); they changed their password on another device; and a marshal disabled and enabled them (both in Chromium).
- Right answer: the words are still there. NOTES.md says "What a captain types on a sheet stays on their device until it's handed in, or they sign out."
- What it did: every box was empty, with "Your last change may not have been saved before you left. Please check." The time for handing in runs on while they type it all again. The words do survive a reload alone, and signing in again with no reload.

**2. Some characters that can't be seen count as letters.** This is minor, since teams have numbers.
- Input: with "Goats" entered, other captains enter "Goats" followed by U+2800 (the Braille blank), U+FFFC or U+FFFB, and one enters U+2800 alone. An organizer gives U+2800 alone as a second word, and as a ruling's reason. A team types "raven" and U+2800 where the word is "raven".
- Right answer: the names, the second word and the reason are refused, and the team scores 40. NOTES.md says that invisible characters don't count in a word or a name, and that a word, a name and a reason each have to be more than those.
- What it did: it took them all, and the team scored 0. In Chromium the desk showed four teams called "Goats", and one with no name.

### For the owner to decide
README.md or NOTES.md allows each of these, or leaves it open. I saw each one, and it could hurt someone.
- **A marshal can change the winner, and leave no record in the app.** One moved the leaders' start two hours earlier, after their sheet was in, and they went from first with 100 to last with 0. An organizer can likewise give a checkpoint a second word that's one team's wrong answer. Neither needs a reason or shows among the rulings, though crediting one minute does.
- **A short loss of signal at the desk costs the team.** Check in was pressed at 2:59:45 of 3:00:00, and the signal was out for 20 seconds. It was saved as 3:00:05, a minute late, and the marshal wasn't warned.
- **A new release can change who won a closed event.** Under the first release the Hares beat the Goats on time, 10 to 10, since the Goats had pasted a zero-width space. This release opens the same data with the Goats first, on 50. Mending bug 2 could do the same.
- **A team that's back can still gain words.** One whose return was typed in an hour afterward got 15 minutes from then, so it had 75 unpenalized. And a decoy team, once a marshal has timed it, is told at once which of its words are right, and can pass them on.
- **On a sorted desk, a second tap times another team.** With the desk sorted by Status, two taps half a second apart on Team 2's Check in checked in Teams 2 and 3, since the rows had moved. A quick double tap did no harm, and nor did two presses in the desk's first order.
- **On the night when the clocks go back, the second 1:30 can't be typed.** A team that left at 23:00 in London and was back at the second 1:30 was saved as out for 2:30 and in time, and not for 3:30 and 30 minutes late.
- **An organizer who was demoted under the first release can compete.** One read an event's words, was made a hiker, and entered that event after the upgrade.
- **A look-alike name is taken,** such as "Goats" with a Cyrillic "а". The numbers tell the two teams apart.

## 2027-01-09, at 8aa79e9
I looked where the review above didn't, on the built server, by its calls and in Chromium:
- **Accounts:** joining over an invitation, two organizers demoting each other at once, a request held open across a demotion, a second ADMIN_EMAIL, and the links in mail.
- **The page:** each table's search, the team picker, Enter on a sheet, a sheet in two tabs and in two events, a canceled or conflicting correction, a 45-second outage at the desk, a slow first load, Back after a sign-out, printing, other languages and zones, and typing on a sheet of 999 checkpoints.
- **Input:** one checkpoint twice on a sheet, markup and control characters in names, punctuation and Turkish capitals in words, odd credits, and days from the year 0 to 9999.
- **Data:** 150 sheets racing the close, a second server on one folder, and a data file that was cut short, damaged or missing. I didn't try a backup or a real mail relay.

I found no wrong sum or wrong place, and two more bugs. The two above aren't fixed yet.

### Bugs
**1. The desk's search misses teams that match, and lists teams that don't.**
- Input: 30 teams, with no digits in their names, are sent off on 2027-01-09. At the desk, search for "27", "Team 27" and "On the hill". In another event, let a team's sheet go overdue, and search for "overdue".
- Right answer: Team 27 for the first two, all 30 for the third, and the overdue team for the last, since that's what their rows say. Marshals go by a team's number, and a test says that the desk "finds a team by its number".
- What it did:
  - "27" listed all 30 teams, with Team 1 at the top and Team 27 on the second page. "7", "9" and "20" listed all 30 too. Before any team had left, "27" found just Team 27.
  - "Team 27" gave "No results". So did "Team 2" in the standings of an event where Team 2 had a place.
  - "On the hill" gave "No results", under a count that said 30 were on the hill.
  - "overdue" and "Sheet overdue" didn't find the team marked "Sheet overdue", and "Sheet in" found none of four teams marked so. "Overdue" does find a team that's overdue on the hill, and "Back" and "Waiting" work, so a marshal has reason to trust an empty answer.

**2. On a slow first load, the sheet empties the boxes that the captain has filled in.** This is minor, since it lasts a few seconds and the words are quoted.
- Input: a team is back, and its captain opens its sheet in a browser that has nothing cached, is set to American English and UTC, and has 120 kbit/s with 400 ms of delay. They type "bracken" and "dipper" as soon as the boxes show.
- Right answer: the words stay in their boxes. NOTES.md says "What a captain types on a sheet stays on their device until it's handed in, or they sign out."
- What it did: 5 seconds after they showed, both boxes were emptied (at 400 kbit/s, under 3 seconds). A notice said "This page has changed, and your text may not have been saved", and quoted the words without their checkpoints. After a reload they were gone from that too. With the page cached, or the browser set to British English, the words stayed.

### For the owner to decide
I saw each of these, and README.md and NOTES.md allow it or leave it open.
- **An organizer's printout of the course has every word on it.** Printing drops the buttons and the event's links, so it looks like a handout for the teams, and nothing marks it as secret.
- **A marshal can stop a team from handing in.** One disabled a captain who was back, and the sheet was refused. The desk still showed the team as "Back", with its sheet due and no sign of why it wasn't coming. It needs no reason, and isn't among the rulings.
- **Remove checkpoint takes one press, with no question and no undo.** Its clue and words go, and its number can't be had again, so a sign that's already printed is then wrong.
- **Punctuation counts as spelling.** "raven." scored 0 for "raven", and so did "devil's bit" for "devil's-bit". A phone may add the full stop for two spaces, and the sheet says only that capitals, accents and spaces don't matter.
- **Each organizer that ADMIN_EMAIL adds is named "Organizer", and nobody can change their name.** I added two. The record gives only a name for who made a ruling, so it can't tell them apart.
- **A demoted organizer can read words for 2 to 3 seconds more.** I began a call for the course as an organizer, was demoted, and finished the call with the id of an event created after that. It returned the words, and I could then enter that event, which NOTES.md rules out. I don't count it as a bug, since the event has to be set up, and its id known, within those seconds. After 3 seconds the call was refused.
