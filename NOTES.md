# Notes

## Open questions
- **When does a team see its breakdown?** As soon as it hands in its sheet. That tells it which of its own words were right, but never the word that it missed, and it can't try again. A team could still pass its words to friends who are out, as it could without the app.
- **What is "that last detour"?** Nobody times a team between checkpoints, so the team names its last checkpoint and estimates the minutes that it added. The app compares the real total with the total without that checkpoint and those minutes. This never changes a score.
- **Who wins a tie?** The team that was out for less time. Teams that are level on both share a place.
- **What if a team is still out, or has no sheet in, at the close?** The organizer is warned and may close anyway, since a team that went home mustn't hold up the results. That team gets no place.
- **Should a sheet be due soon after the check-in?** Today it isn't, so a team can check in early, go back out for more words, and hand them in with no penalty. A deadline would stop that, but could shut out a team with a flat phone. Likewise, the course is shown as soon as entries open, so signs shouldn't go up early.
- **May a former organizer enter an event whose words they could have seen?** Today they may, once they're made a hiker. To refuse them, the app would have to record who has been an organizer during each event.
- **Should teams have numbers?** Marshals know a team only by its name. A cheat can still copy a rival's with letters from another alphabet, or marks that reverse text. A captain can also rename their team, or change who is walking, while it's out.
- **Should scores be saved at the close?** Today they're always worked out afresh, so a release that changes how words match or how points add up also changes past results.
- **Should a marshal's press count from when it was made?** Today it counts from when it reaches the server, so on a bad connection a check-in can be up to 30 seconds late, and cost a late minute. The marshal can correct it. Going by the device would trust its clock.
- **May a captain who is made staff change accounts?** Not until their event closes or they withdraw, since they could lock a rival out, or read the words from a second account. The price is that another organizer has to do it meanwhile.

## Rules that always hold

### Who may see and do what
- An **organizer** sets up events and their courses, opens, starts and closes them, and gives out roles. They see the words, the sheets and the standings at any time, and may do all that a marshal does.
- A **marshal** records and corrects when teams leave and return. Until the close they see whether a sheet is in, but no words and no scores. They also see everyone's name and email address, and can invite or disable a hiker.
- A **hiker** is anyone else with an account. They see every event but a draft, may enter one team in each as its captain, and hand in that team's sheet.
- Only a hiker can enter a team. A captain who is later made a marshal or an organizer is still only a captain in that event. Until it closes, they can't invite or disable anyone, or change a role.
- Someone who isn't signed in sees nothing.

### Secrets
- No team sees a correct word, or a rival's sheet or score, until the event closes. After that, everyone who is signed in does.

### Events
- Only an organizer changes an event, its course or its words.
- An event goes from draft to taking entries to underway to closed, and never back. Only a draft can be deleted.
- Once an event is underway, its course, time limit and penalty don't change.
- Once an event is closed, nothing that's saved in it changes.
- Every checkpoint has a number of its own, and a word that no other checkpoint of the event has.
- A valley is in its course only once.

### Teams, times and sheets
- Only its captain enters or renames a team, and a team that has left can't be withdrawn.
- No two teams in an event share a name.
- Only a marshal or an organizer records times, only while the event is underway, and never in an event where they have a team.
- No team returns before it leaves, and no recorded time is in the future.
- Only its captain hands in a team's sheet, after the team is back and before the close.
- Each team hands in only one sheet, which nobody can change or remove.
- A team whose sheet is in stays recorded as back.

### Scoring
- A checkpoint scores once for a team, and only with the right word.
- A valley's bonus goes, once, to a team that has every one of its checkpoints.
- Any part of a late minute counts as a whole one.
- A total never goes below zero.
- Each team with a sheet in is in the standings once, and a higher total is ahead.

## Other rules that you'd notice
- Capitals, accents, spaces and invisible characters in a word don't count, but spelling does.
- Team names are compared in the same way, so "Bog Trotters" and "bogtrotters" can't both enter.
- A word or a team's name has to be more than spaces, accents and invisible characters.
- The app numbers the checkpoints, and never gives a removed one's number to another.
- Only a valley with no checkpoints can be removed.
- An event can't start without checkpoints, or with an empty valley.
- While an event is underway, an organizer can still correct a word. Every sheet is then checked against the new one.
- Entries can't be opened or made once the event's day is over in every time zone. Nothing else happens by the date: an organizer starts and closes each event.
- A team can still enter while the event is underway.
- Times are by the server's clock, to the whole second. A marshal can correct them until the close, which changes the score.
- A corrected time is read in the device's time zone. In the hour that repeats when the clocks go back, it's taken as the first of the two.
- A countdown goes by the device's clock, and is only a guide.
- What a captain types on a sheet stays on their device until it's handed in, or they sign out.
- A sheet has one word for each checkpoint. A wrong word, or one that's put at the wrong checkpoint, scores nothing and costs nothing.
