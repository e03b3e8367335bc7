# Reviews

## 2027-01-09, at 9b02a54
I read the server and the page, and tried the built server by its calls and in Chromium, and in scenes. That covered a stranger, a rival, a marshal and an organizer demoted with the course open; eight sheets sent at once; lost replies, outages and a kill; two teams on one phone; half-typed, ancient and repeated-hour times; words in several scripts; detours with odd minutes and a void checkpoint; and data that the first release (81e2f63) wrote. With 999 checkpoints, second words and 300 teams, the results took 1.2 s.

I found no wrong sum, wrong place or leaked secret, and two bugs.

### Bugs
**1. A captain's typed words are erased though they never signed out.**
- Input: a team is back, and its captain types "bracken" and "dipper" on the sheet. Their session ends. They reload the page, and sign in again. I ended the session in three ways, each with this result: it ran out, 30 days after they signed in (in a scene); they changed their password on another device; and a marshal disabled and enabled them (both in Chromium).
- Right answer: the words are still there. NOTES.md says "What a captain types on a sheet stays on their device until it's handed in, or they sign out."
- What it did: every box was empty, with "Your last change may not have been saved before you left. Please check." The time for handing in runs on while they type it all again. The words do survive a reload alone, and signing in again with no reload.

**2. Some characters that can't be seen count as letters.** This is minor, since teams have numbers.
- Input: with "Goats" entered, other captains enter "Goats" followed by U+2800 (the Braille blank), U+FFFC or U+FFFB, and one enters U+2800 alone. An organizer gives U+2800 alone as a second word, and as a ruling's reason. A team types "raven" and U+2800 where the word is "raven".
- Right answer: the names, the second word and the reason are refused, and the team scores 40. NOTES.md says that invisible characters don't count in a word or a name, and that a word, a name and a reason each have to be more than those.
- What it did: it took them all, and the team scored 0. In Chromium the desk showed four teams called "Goats", and one with no name.

### For the owner to decide
README.md or NOTES.md allows each of these, or leaves it open. I saw each one, and it could hurt someone.
- **A marshal can change the winner, and leave no record in the app.** One moved the leaders' start two hours earlier, after their sheet was in, and they went from first with 100 to last with 0. An organizer can likewise give a checkpoint a second word that's one team's wrong answer. Neither needs a reason or shows among the rulings, though crediting one minute does.
- **A short loss of signal at the desk costs the team.** Check in was pressed at 2:59:45 of 3:00:00, and the signal was out for 20 seconds. It was saved as 3:00:05, a minute late, and the marshal wasn't warned.
- **A new release can change who won a closed event.** Under the first release the Hares beat the Goats on time, 10 to 10, since the Goats had pasted a zero-width space. This release opens the same data with the Goats first, on 50. Mending bug 2 could do the same.
- **A team that's back can still gain words.** One whose return was typed in an hour afterward got 15 minutes from then, so it had 75 unpenalized. And a decoy team, once a marshal has timed it, is told at once which of its words are right, and can pass them on.
- **On a sorted desk, a second tap times another team.** With the desk sorted by Status, two taps half a second apart on Team 2's Check in checked in Teams 2 and 3, since the rows had moved. A quick double tap did no harm, and nor did two presses in the desk's first order.
- **On the night when the clocks go back, the second 1:30 can't be typed.** A team that left at 23:00 in London and was back at the second 1:30 was saved as out for 2:30 and in time, and not for 3:30 and 30 minutes late.
- **An organizer who was demoted under the first release can compete.** One read an event's words, was made a hiker, and entered that event after the upgrade.
- **A look-alike name is taken,** such as "Goats" with a Cyrillic "а". The numbers tell the two teams apart.
