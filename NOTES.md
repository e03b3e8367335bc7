# Notes

## Open questions
None.

## Rules that always hold

### Who may see and do what
- An **organizer** sets up events and their courses, opens, starts and closes them, makes rulings, and gives out roles. They see the words, the sheets, the standings and the rulings at any time, and may do all that a marshal does.
- A **marshal** records and corrects times, and gives more time for a sheet. They also see everyone's name and email address, and can invite or disable a hiker.
- A **hiker** is anyone else with an account. They see every event but a draft. Only a hiker enters a team, one in each event, as its captain.
- A captain who is later made a marshal or an organizer keeps their team, and is still only a captain in that event. Until it closes or they withdraw, they can't invite or disable anyone, or change a role.
- Nobody enters an event whose words they could have read as an organizer. That's anyone who has been one at any time since it was created.
- Someone who isn't signed in sees nothing.

### Secrets
- Until an event closes, only an organizer with no team in it sees a correct word, first or second, another team's sheet or score, a ruling on another team, or any reason. After that, everyone who is signed in sees them all.
- Before the close, a marshal sees whether a sheet is in, everyone sees which checkpoints are void, and a captain sees which rulings are in force on their own team.

### Events
- Only an organizer changes an event, its course or its words.
- An event goes from draft to taking entries to underway to closed, and never back. Only a draft can be deleted.
- Once an event is underway, its course, time limit, penalty and time for handing in don't change.
- Once an event is closed, nothing that's saved in it changes, except that a team from before there were numbers is given one.
- Every checkpoint has a number of its own and a word, and may have one second word. No other checkpoint of the event has either of them, as its first word or its second.
- A valley is in its course only once.

### Teams, times and sheets
- Only its captain changes a team's name or walkers, and not while it has a start recorded. A team can't be withdrawn if it has left, or if any ruling names it, even a revoked one.
- A team's number never changes, and no other team in its event ever has it.
- No two teams in an event share a name. The server won't start if two that are saved have exactly the same one.
- Only a marshal or an organizer records times, only while the event is underway, and never in an event where they have a team.
- No team returns before it leaves, and no recorded time is in the future. A team whose sheet is in stays recorded as back.
- Only its captain hands in a team's sheet, once, after the team is back and before the close. Nobody can change or remove it.
- No sheet is taken after it's due, and only someone who may record that team's times can make it due later.
- What a captain types on a sheet stays on their device until it's handed in or they press Sign out, and no other team is shown it before the close.
- At any width from 360 pixels up, a marshal sees a team's number and all of its buttons together, without scrolling sideways.
- A search of the desk or the standings lists exactly these teams, whatever the date and time. It finds each whose name contains all that was typed, in one piece, and at the desk each whose walkers or status do, as it's worded there. A number, alone or after "Team", also finds the team whose number is written just so. Capitals, accents, invisible characters and spaces at either end don't count, and several spaces count as one.

### Rulings
- Only an organizer with no team in the event makes or revokes a ruling, and only while it's underway.
- Each ruling and each revocation has a reason, and records who made it and when.
- No ruling is ever edited or removed, and one is revoked only once. Scores and places are exactly those that the rulings in force give.

### Scoring
- Capitals, accents, spaces and invisible characters never change which words or team names match, so "Bog Trotters" and "bogtrotters" can't both enter.
- A checkpoint scores once for a team, and only with one of its words or a ruling that allows it. A void one scores for nobody.
- Giving a checkpoint a second word never lowers a total.
- A valley's bonus goes, once, to a team that has every one of its checkpoints that isn't void. If all of them are void, nobody gets it.
- A team's time taken is its time out less its credits, and never below zero. The penalty goes by that, and any part of a late minute counts as a whole one.
- A total never goes below zero.
- Each team with a sheet in is in the standings once, unless it's disqualified, and a higher total is ahead.
- A disqualified team has no place, and the others are placed as if it had never entered. The results list it once, apart.

## Other rules that you'd notice

### What can be typed
- The name of an event, a valley, a checkpoint or a person has to be more than spaces and invisible characters, and a box on a sheet with only those is left out. A word, a team's name or a reason has to be more than accents too. The invisible characters are Unicode's control, format and default-ignorable ones, the Braille blank U+2800 and U+FFFC, except that a tab and its like are spaces.
- A saved name, word or reason that would now be refused is still shown. Such a name can stay through an edit. Such a word has to be corrected when its checkpoint is next edited, and one that's blank matches nothing.
- A word has up to 40 characters, and a reason up to 200. A box for a second word that's empty or all spaces means none, and a second word may match its own first.

### Events and courses
- Organizers can demote or disable each other.
- The app numbers an event's checkpoints, up to 999, and never gives a removed one's number to another. Both of its words go with it.
- Only a valley with no checkpoints can be removed. An event can't start without checkpoints, or with an empty valley.
- The course is shown once entries open, so signs shouldn't go up early.
- While an event is underway, an organizer can still correct a word, and add, change or remove a second one. Every sheet is then checked against the words as they now are.
- Each of a checkpoint's words is edited without changing the other. Wherever the first is shown, the second is beside it. A breakdown doesn't say which of the two a team matched.
- Entries can't be opened or made once the event's day is over in every time zone. Nothing else happens by the date.
- An organizer is warned of teams that are still out or have no sheet in, and may close anyway. Those teams get no place. The results list them in order of name, as they do the disqualified.

### Teams and the desk
- A team can still enter while the event is underway.
- A former organizer who is refused entry is told why. An invitation as an organizer counts as being one, unless it's withdrawn.
- Each event's teams are numbered from 1 as they enter, and one that withdraws and enters again gets a new number. Teams from before there were numbers are numbered in the order of their captains' ids.
- A team's number is shown wherever it's named, and no name can disturb it.
- The desk starts in the order of the numbers, and shows each team's name, walkers, status, times and clock in full. A team has a card up to 768 pixels, two lines up to 1,023, and a table's row from there. It can be sorted in each.
- Your own name in the top bar is cut short if it doesn't fit.
- Times are by the server's clock, to the whole second. A countdown, and whether a screen says "overdue", go by the device's clock, and are only a guide.
- The warning of a late Send off or Check in comes even if only the reply was slow. It gives the team, the time of the press by the device's clock and the time saved. Only that marshal sees it, on every screen of that device, until it's dismissed, they sign out or someone else signs in. Correcting the time doesn't dismiss it.
- While the page is still loading, a sheet has no boxes, and Send off and Check in can't be pressed.

### Sheets
- An event's time for handing in is 1 to 240 minutes, and 15 unless it's changed. Taking a return back and recording it again starts it afresh. For a return from before sheets were due, it runs from the return itself.
- The captain sees when their sheet is due, and the desk shows whose is overdue. A sheet is taken if it reaches the server by the end of that second. After that the captain is told to see a marshal, and keeps what they typed.
- More time can be given to a team that's back with no sheet in, as often as needed, even before its sheet is overdue. It changes no score.
- If a session ends in any way but Sign out, a sheet's words wait for that captain's next sign-in on that device, even if someone else signs in meanwhile. They go if the sheet isn't opened for six months.
- A sheet has one word for each checkpoint. A wrong word, or one that's put at the wrong checkpoint, scores nothing and costs nothing.
- A team may name its last detour, and estimate the minutes that it added. Minutes with no checkpoint are left out. The verdict never changes a score, and follows the rulings in force, so skipping an allowed checkpoint gives up its points. If the detour is longer than the whole walk, the team is told so, and its sheet is still taken.

### Rulings
- A ruling can only name a team in the event, and a checkpoint that's on the course and isn't void. Apart from credits, one that's already in force is refused, and one that has been revoked can be made afresh.
- A void checkpoint is marked on the course, the sheet and every breakdown, and leaves the possible total. A sheet with a word for it is still taken.
- A checkpoint can be allowed for a team whose sheet is in and hasn't proved it, whatever was typed. The breakdown shows what was typed, marked as allowed, even if a word is later changed to match. If it's voided, it scores nothing until that's revoked.
- A credit is 1 to 2,880 whole minutes, for a team that's back, with or without a sheet in. Credits add up, and don't change the desk, the recorded times or when a sheet is due. One stays in force if a marshal takes the return back.
- A team can be disqualified whether or not it has left. It can still be timed, hand in and see its breakdown, and it still counts in the warning before a close.
- Each event's rulings are numbered from 1 as they're made, and listed oldest first, with the revoked ones marked.
- A captain isn't shown a revoked ruling until the close, but is told that there has been one if they try to withdraw.
- A ruling or a revocation that's still on its way when its sender stops being an organizer is refused.
