# Notes

## Open questions
None.

## Rules that always hold

### Who may see and do what
- An **organizer** sets up events and their courses, opens, starts and closes them, makes rulings, and gives out roles. They see the words, the sheets, the standings and the rulings at any time, and may do all that a marshal does.
- A **marshal** records and corrects when teams leave and return, and gives more time for a sheet. Until the close they see whether a sheet is in, but no words and no scores. They also see everyone's name and email address, and can invite or disable a hiker.
- A **hiker** is anyone else with an account. They see every event but a draft, may enter one team in each as its captain, and hand in that team's sheet.
- Only a hiker can enter a team. A captain who is later made a marshal or an organizer keeps their team, and is still only a captain in that event. Until it closes or they withdraw, they can't invite or disable anyone, or change a role.
- Nobody enters an event whose words they could have read as an organizer. That's anyone who has been one at any time since it was created.
- Someone who isn't signed in sees nothing.

### Secrets
- No team sees a correct word, first or second, or a rival's sheet or score, until the event closes. After that, everyone who is signed in does.
- Until the close, no ruling shows a team a correct word, or anything about a rival. Only an organizer with no team in the event sees the record and its reasons. Everyone sees which checkpoints are void, a captain sees which rulings are in force on their own team, and marshals learn nothing of a ruling on a team. After the close, everyone who is signed in sees the whole record.

### Events
- Only an organizer changes an event, its course or its words.
- An event goes from draft to taking entries to underway to closed, and never back. Only a draft can be deleted.
- Once an event is underway, its course, time limit, penalty and time for handing in don't change.
- Once an event is closed, nothing that's saved in it changes, except that a team from before there were numbers is given one.
- Every checkpoint has a number of its own and a word, and may have one second word. No other checkpoint of the event has either of them, as its first word or its second.
- A valley is in its course only once.

### Teams, times and sheets
- Only its captain enters or renames a team, and a team can't be withdrawn if it has left, or if any ruling names it, even a revoked one.
- While a team has a start recorded, its name and its list of walkers don't change.
- A team's number never changes, and no other team in its event ever has it.
- At any width from 360 pixels up, a marshal sees a team's number and all of its buttons together, without scrolling sideways.
- A search lists exactly the teams that its rule, below, gives, whatever the date and time.
- No two teams in an event share a name. The server won't start if two that are saved have exactly the same one.
- Only a marshal or an organizer records times, only while the event is underway, and never in an event where they have a team.
- No team returns before it leaves, and no recorded time is in the future.
- Only its captain hands in a team's sheet, after the team is back and before the close.
- What a captain types on a sheet stays on their device until it's handed in or they sign out, and no other team is shown it before the close.
- No sheet is taken after it's due, and only someone who may record that team's times can make it due later.
- Each team hands in only one sheet, which nobody can change or remove.
- A team whose sheet is in stays recorded as back.

### Rulings
- Only an organizer with no team in the event makes or revokes a ruling, and only while it's underway.
- Each ruling and each revocation has a reason, and records who made it and when.
- No ruling is ever edited or removed, and one is revoked only once. Scores and places are exactly those that the rulings in force give.

### Scoring
- Adding a character that doesn't count never changes which words or names match.
- A checkpoint scores once for a team, and only with one of its words, whichever was typed, or a ruling that allows it. A void one scores for nobody.
- Giving a checkpoint a second word never lowers a total, and a checkpoint with none is scored by its first word alone.
- A valley's bonus goes, once, to a team that has every one of its checkpoints that isn't void. If all of them are void, nobody gets it.
- A team's time taken is its time out less its credits, and never below zero. The penalty goes by that.
- Any part of a late minute counts as a whole one.
- A total never goes below zero.
- Each team with a sheet in is in the standings once, unless it's disqualified, and a higher total is ahead.
- A disqualified team has no place, and the others are placed as if it had never entered. The results list it once, apart.

## Other rules that you'd notice
- Capitals, accents, spaces and invisible characters in a word don't count, but spelling does.
- The invisible characters are Unicode's control, format and default-ignorable ones, the Braille blank U+2800 and U+FFFC. Those that are spaces, such as a tab, count as spaces.
- Team names are compared in the same way, so "Bog Trotters" and "bogtrotters" can't both enter. Look-alike letters from another alphabet count as different.
- A word or a team's name has to be more than spaces, accents and invisible characters. The name of an event, a valley, a checkpoint or a person has to be more than spaces and invisible characters, and a box on a sheet with only those is left out.
- A saved name, word or reason that would now be refused is still shown. Such a name can stay through an edit. Such a word has to be corrected when its checkpoint is next edited, and one that's blank matches nothing.
- The app numbers the checkpoints, and never gives a removed one's number to another.
- Only a valley with no checkpoints can be removed.
- An event can't start without checkpoints, or with an empty valley.
- While an event is underway, an organizer can still correct a word, and add, change or remove a second one. Every sheet is then checked against the words as they now are. That isn't a ruling, and needs no reason.
- A second word has up to 40 characters, and is matched as the first is. It may match its own first word, which changes nothing.
- An empty box for a second word, or any number of spaces of any kind, means none. One with only accents or invisible characters, such as a zero-width space, is refused.
- Editing one of a checkpoint's words, or anything else about it, leaves the other word as it was. Removing the checkpoint removes both.
- Wherever a checkpoint's first word is shown, its second is beside it. A breakdown doesn't say which of the two a team matched.
- Entries can't be opened or made once the event's day is over in every time zone. Nothing else happens by the date: an organizer starts and closes each event.
- The course is shown once entries open, so signs shouldn't go up early.
- A team can still enter while the event is underway.
- A former organizer who is refused entry is told why. An invitation as an organizer counts as being one, unless it's withdrawn. A captain who has been an organizer since the event was created, and withdraws, can't enter it again.
- Each event's teams are numbered from 1 as they enter, and one that withdraws and enters again gets a new number. Teams from before there were numbers are numbered in the order of their captains' ids.
- A team's number is shown wherever it's named, and no name can disturb it. The desk starts in the order of the numbers.
- The desk shows each team's name, walkers, status, times and clock in full. A team has a card up to 768 pixels, two lines with its buttons beside them up to 1,023, and a table's row from there. It can be sorted in each.
- Your own name in the top bar is cut short if it doesn't fit.
- A search of the desk or the standings finds each team whose name contains all that was typed, in one piece. At the desk, so do its walkers and its status as it's worded there. A number, alone or after "Team", also finds the team whose number is written just so. Times and scores aren't searched.
- Capitals, accents and invisible characters don't count in a search. Nor do spaces at either end, and several in a row count as one.
- If a marshal takes a team's start back, its captain can change its entry again.
- Times are by the server's clock, to the whole second. A marshal can correct them until the close, which changes the score.
- A marshal's press counts from when it reaches the server, and so does a sheet.
- If a Send off or Check in is confirmed more than 5 seconds after the press, that marshal is warned, even if only the reply was slow. Each warning gives the team, the time of the press by the device's clock and the time saved. It stays on every screen of that device until it's dismissed, they sign out or someone else signs in, and correcting the time doesn't dismiss it.
- A corrected time is read in the device's time zone. In the hour that repeats when the clocks go back, it's taken as the first of the two.
- An event's time for handing in is 1 to 240 minutes, and 15 unless it's changed.
- That time runs from when a team's return is recorded, by the button or typed in. Correcting the return doesn't move it, but taking it back and recording it again starts it afresh. For a return from before sheets were due, it runs from the return itself.
- A sheet is taken up to and including the second when it's due. After that the captain is told to see a marshal, and keeps what they typed.
- More time can be given to a team that's back with no sheet in, as often as needed, even before its sheet is overdue. The full period then runs from that moment, and no score changes.
- The captain sees when their sheet is due, and the desk shows whose is overdue.
- A countdown, and whether a screen says "overdue", go by the device's clock, and are only a guide.
- Only the Sign out button erases the words on a sheet that isn't in. If a session ends in any other way, they wait for that captain's next sign-in on that device, even if someone else signs in meanwhile. They go if the sheet isn't opened for six months.
- While the page is still loading, a sheet has no boxes, and Send off and Check in can't be pressed.
- A sheet has one word for each checkpoint. A wrong word, or one that's put at the wrong checkpoint, scores nothing and costs nothing.
- A team sees its breakdown as soon as it hands in. That tells it which of its own words were right, but never a word that it missed.
- A team names its last detour, and estimates the minutes that it added. The app compares the real total with the total without that checkpoint and those minutes. This never changes a score. Both totals follow the rulings in force, and skipping a checkpoint that was allowed gives up its points like any other.
- A detour of more minutes than the team's time out, before any credit, gets no verdict, and the team is told that it can't be longer than the whole walk. Its sheet is still taken.
- Less time taken wins a tie. Teams that are level on both share a place.
- An organizer is warned of teams that are still out or have no sheet in, and may close anyway. Those teams get no place.
- A reason has 1 to 200 characters, and has to be more than spaces, accents and invisible characters.
- A void checkpoint is marked on the course, the sheet and every breakdown, and leaves the possible total. A sheet with a word for it is still taken.
- A checkpoint can be allowed for a team whose sheet is in, whatever was typed, unless the team has already proved it with either word, or it's void. The breakdown shows what was typed, marked as allowed, even if a word is later corrected or added to match.
- An allowed checkpoint that's then voided scores nothing, and scores again if the voiding is revoked.
- A credit is 1 to 2,880 whole minutes, for a team that's back, with or without a sheet in. Credits add up, and don't change the desk, the recorded times or when a sheet is due. If a marshal takes the return back, a credit stays in force for when the team is back again.
- A team can be disqualified whether or not it has left. It can still be timed, hand in and see its breakdown, and it still counts in the warning before a close.
- Apart from credits, a ruling that's already in force is refused. One that has been revoked can be made afresh.
- Each event's rulings are numbered from 1 as they're made, and listed oldest first, with the revoked ones marked.
- A captain isn't shown a revoked ruling until the close, but is told that there has been one if they try to withdraw.
- A ruling or a revocation that's still on its way when its sender stops being an organizer is refused.
- Scores are worked out afresh, and not saved, so a release that scores differently also changes past results.
