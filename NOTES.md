# Notes

## Open questions
None.

## Rules that always hold
**Work**
1. A task's finished, scheduled and unplaced time always adds up to its estimate.
2. Work is only scheduled in my free working time, before its deadline, and one task at a time.
3. The earliest deadline goes first, or the older task if two have the same one. No time is left unplaced while there's room for it.
4. A task becomes overdue at just the time that it shows.

**Meetings**

5. Unless I force it, a meeting never makes an achievable deadline impossible, and never makes a task fall further short, even one that's short already or when I'm the organizer. The same goes for a series' dates, taken together.
6. Only I can force a meeting into my calendar, and I'm first shown which tasks would fall short and by how much. Others see it as simply accepted.
7. A meeting in my working hours is accepted for me whenever my work can slide aside, unless I've declined it, and whatever the other guests' calendars answer. A series' dates are answered earliest first, counting the earlier ones that I took.
8. Nobody else can book me outside my working hours.
9. I'm never in two meetings at once, and no meeting is booked in the past.
10. Only its organizer can move or cancel a meeting, and only I can change my answer to it. Once I've declined it, no move books me.

**Who sees and does what**

11. Only I can see the names of my tasks, or change my tasks and my working hours.
12. A colleague sees my name, and at which times I could meet, am in another meeting, am not working, or have too much work. Everyone with an account is a colleague.
13. Only the people in a meeting see its title, its note and who's in it.
14. A visitor sees nothing, and can only join or sign in.
15. Staff also invite and disable people, and admins give roles. Neither sees more of anyone's calendar.
16. No change gives someone a name that another account has, even one that's disabled or only invited. Names are compared without their case, or their leading, trailing or repeated spaces.
17. I'm never told that a disabled colleague is going, or when they're free. Nobody can book them, or name them in a search, and the same goes for someone who hasn't accepted their invitation.

**Series**

18. Each date of a series is a meeting under the rules above, and stays in its series wherever it's moved.
19. Booking a series, or changing several of its dates, happens whole or not at all.
20. "This and later" never changes an earlier date, or another series. It goes by the dates' present times.
21. I only book a series, or accept all of its requests, on the dates and at the cost that I was shown.

**On the screen**

22. A meeting that's named as being in someone's way really overlaps that time, and they're going to it.
23. Every link in the app opens the screen that it names.
24. A meeting is booked with exactly the people that my screen showed.
25. An edit never changes a title or a note unless I changed that field, whether it's of one date or of "this and later". Emptying the note is a change.

## Other rules that you'd notice
**Tasks and hours**
- A half hour that has begun can't be planned or booked, so the plan starts at the next one.
- Time only counts as finished once you record it. Work that you haven't recorded slides forward, and nobody drags a block.
- Once a task is overdue, the rest of it is unplaced and stops no meeting.
- You can always add work, shorten your hours or take time off. Your meetings stay, and tasks may then fall short.
- A task takes from half an hour to 1,000 hours. A new deadline or meeting is within the next two years, and so is the first day of time off.
- You start with 9 to 5 on weekdays and lunch at noon, in the time zone of the first device that you use, and in UTC until then. Changing your zone moves your working hours, but not the moments of your deadlines and meetings.

**Clocks**
- Half hours are the same for everyone, so in a zone such as Nepal's they begin at a quarter past and a quarter to. Only whole ones count as working time, and a deadline rounds down to the start of one. The task form offers those times, and starts at the last that isn't after 5 PM.
- When the clocks go back, the repeated hour can be worked and booked twice. A deadline or a series' later date in it means the first round, and one in an hour that the clocks skip moves forward.
- A deadline or a meeting's time in a repeated hour says "(1st)" or "(2nd)", except on the week's blocks, which show only the time on the clock. A block is split where the clocks change. The two rounds are side by side in a wide window, and one under the other on a phone and in the grid of times.

**Meetings**
- A meeting lasts up to 8 hours, and has up to 50 guests. One with no guests sets time aside for you.
- You can organize up to 1,000 meetings whose time hasn't passed, counting canceled ones and each date of a series.
- A request holds none of your time. It waits for your answer even if it comes to fit, and lapses when the meeting begins.
- You can decline a meeting until it ends, and accept it again until it begins.
- Moving a meeting asks every calendar afresh. A guest who had declined or is disabled gets a request, however often it moves, and their other meetings don't stop the move.
- A canceled meeting stays in Meetings until its time has passed. No mail is sent about meetings.
- For each person, the earliest meeting that's in their way is named, of those that you're in too, whatever you answered. Otherwise you read "Bo has another meeting." A meeting that's being moved is never in its own way.
- That meeting has its present title and its time on your clock, in the grid of times, the booking form, a series' preview, a request and "Accept all". Its date comes first if it begins on another day than the time that it blocks. A refusal gives just its title.

**Series**
- A series repeats every weekday (starting on one), every week or every two weeks, through a last day. From 2 to 260 dates must remain, all within the next two years. A last day that's more than four years after the first is refused outright.
- The first date is the very time that you picked. The rest have its length, and its time on your clock in the zone that you have when you book.
- A date is skipped if it begins on one of your days off, or overlaps another of your meetings. A guest who has another meeting then gets a request, and doesn't stop the series.
- You force a series, or all of its requests, as a whole. Only the dates that didn't fit then read "Forced in", counting the earlier ones, whether those were forced or not.
- "Accept all" takes the requests that haven't begun, apart from those that overlap another of your meetings. It leaves a date that you declined, unless a move has made that a request again.
- "This and later" starts from a date that isn't canceled or over, and is refused if that date has moved since you looked. Declining and editing pass over canceled dates, and an edit gives the rest each field that you changed. Canceling removes every later date, canceled or not. The chosen one stays listed as canceled, and says that the series ends there, unless an earlier date is then moved past it.
- A series is always one row under "Coming up". Its title and next date are those of the first date that isn't canceled or over, and it counts such dates as remaining, whatever you answered. Its requests make one card, and count once in the badge.

**Accounts**
- While someone is disabled, every meeting shows "Account disabled" in place of their answer, and the list doesn't call it confirmed or count them as waiting or declined. Their answers show again once they're enabled. A meeting that they organized holds its guests' time until each declines, and tells them so unless it's canceled or over.
- Someone who's joining is only told that their name is taken once they've given the right code, which they can then use with another name. Inviting an address again may repeat its name, and withdrawing the invitation frees it. An admin who's added at start-up takes the first free name of "Admin", "Admin 2" and so on. People who share a name in older data may keep it and change its case or spacing, but can't go back to it while someone else has it.

**Screens**
- While "With" holds text that hasn't been picked, the times are gray and none can be picked. Nobody is guessed, and spaces alone count as empty. The page says so whenever you're out of that field, and pressing a time brings that into view.
- Pressing a busy time in the grid says what's in the way, and doesn't pick it. So on the page, a series starts at a time when nobody's busy.
- The form for a new meeting or series says who it's with, or "Just you". When you book, move or accept all, the cost stays in view with the buttons, and the rest of the form scrolls behind them.
- From 320 wide upward, each time in Hours, the task form and the grid of times is whole, and the grid fits the window. A narrow block in the week puts its end under its start, or shows only its start if it's half an hour long.
- A title or a name that's written from right to left keeps its place among other words, even in a tooltip or a refusal. The invisible marks that do this are never saved.
