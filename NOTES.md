# Notes

## Open questions
None.

## Rules that always hold
**Work**
1. A task's finished, scheduled and unplaced time always adds up to its estimate.
2. Work is only scheduled in my free working time, before its deadline, and one task at a time.
3. The earliest deadline goes first, and no time is left unplaced while there's room for it.
4. A task becomes overdue at just the time that it shows.

**Meetings**

5. Unless I force it, a meeting never makes an achievable deadline impossible, and never makes a task fall further short, even one that's short already. The same goes for a series' dates, taken together.
6. Only I can force a meeting into my calendar, and I'm first shown which tasks would fall short and by how much.
7. A meeting in my working hours is accepted for me whenever my work can slide aside, unless I've declined it. A series' dates are answered earliest first, counting the earlier ones that I took.
8. Nobody else can book me outside my working hours.
9. I'm never in two meetings at once, and no meeting is booked in the past.
10. Only its organizer can move or cancel a meeting, and only I can change my answer to it. Once I've declined it, no move books me.

**Who sees and does what**

11. Only I can see the names of my tasks, or change my tasks and my working hours.
12. A colleague sees my name, and at which times I could meet, am in another meeting, am not working, or have too much work. They may work out my spare time and my deadlines from that. Everyone with an account is a colleague.
13. Only the people in a meeting see its title, its note and who's in it.
14. A visitor sees nothing, and can only join or sign in.
15. Staff also invite and disable people, and admins give roles. Neither sees more of anyone's calendar.
16. No change gives someone a name that another account has, even one that's disabled or only invited.
17. I'm never told that a disabled colleague is going, or when they're free, and nobody can book them.

**Series**

18. Each date of a series is a meeting under the rules above, and stays in its series wherever it's moved.
19. Booking a series, or changing several of its dates, happens whole or not at all.
20. "This and later" never changes an earlier date, or another series. It goes by the dates' present times.
21. I only book a series, or accept all of its requests, on the dates and at the cost that I was shown.

**What's in the way**

22. A meeting that's named as being in someone's way really overlaps that time, and they're going to it.

**Links and forms**

23. Every link in the app opens the screen that it names.
24. A meeting is booked with exactly the people that my screen showed.
25. An edit never changes a title or a note unless I changed that field.

## Other rules that you'd notice
- A half hour that has begun can't be planned or booked, so the plan starts at the next one.
- Time only counts as finished once you record it. Work that you haven't recorded slides forward.
- The calendar moves your blocks, and nobody drags them.
- Of two tasks with the same deadline, the older goes first.
- A task that can't be finished in time still gets what time there is. Once it's overdue, the rest is unplaced and stops no meeting.
- You can always add work, shorten your hours or take time off. Your meetings stay, and tasks may then fall short.
- A task takes from half an hour to 1,000 hours. A new deadline or meeting is within the next two years, and so is the first day of time off.
- You can organize up to 1,000 meetings whose time hasn't passed, counting canceled ones and each date of a series. There's no limit on how many tasks you have.
- You start with 9 to 5 on weekdays and lunch at noon, in the time zone of the first device that you use. Until then it's UTC.
- Changing your time zone moves your working hours, but not the moments of your deadlines and meetings.
- Half hours are the same for everyone. In a zone such as Nepal's they begin at a quarter past and a quarter to, and only whole ones count as working time.
- The task form offers the times at which half hours begin in your zone, and starts at the last that isn't after 5 PM.
- When the clocks go back, the repeated hour can be worked and booked twice. A deadline that's typed in it means the first time round, and one in an hour that the clocks skip moves forward.
- In the week, a block is split where the clocks change, and a repeated hour's two rounds are side by side. A meeting's time or a deadline in it says "(1st)" or "(2nd)".
- From 320 wide upward, each time in Hours, the task form and the grid of times is whole, and the grid fits the window. There, a repeated hour's second round comes after its first.
- A narrow block in the week puts its end under its start. One of half an hour then shows only its start.
- A meeting lasts up to 8 hours, and has up to 50 guests. One with no guests sets time aside for you.
- Each guest's calendar answers for itself, so a meeting can be accepted by some while it waits for others. An organizer whose own work doesn't fit has to force it too.
- A meeting that's in the way is named with its present title and its time on your clock: in the grid of times, the booking form, a series' preview, a request and "Accept all". Its date comes first if it begins on another day than the time that it blocks. A refusal gives just its title.
- A colleague's meeting is only named if you're in it too, whatever you answered. Otherwise you read "Bo has another meeting."
- One meeting is named for each person, the earliest that you're in. A meeting that's being moved is never in its own way.
- A title or a name that's written from right to left keeps its place among other words, even in a tooltip or a refusal. Invisible marks are put around it as it's shown, and it's saved as it was typed.
- When you book, move or accept all, the cost stays in view with the buttons, and the rest of the form scrolls behind them.
- While "With" holds text that hasn't been picked, the times are gray and none can be picked. Nobody is guessed, and spaces alone count as empty. The page says so whenever you're out of that field, and pressing a time brings that into view.
- The form for a new meeting or series says who it's with, or "Just you", as the list of meetings does.
- Pressing a busy time in the grid says what's in the way, and doesn't pick it. So on the page, a series starts at a time when nobody's busy, though the server allows a guest to be.
- A request holds none of your time. It waits for your answer even if it comes to fit, and lapses when the meeting begins.
- You can decline a meeting until it ends, and accept it again until it begins.
- Others see a meeting that you forced as simply accepted.
- Moving a meeting asks every calendar afresh. A guest who had declined gets a request, however often it moves, and their other meetings don't stop the move.
- A canceled meeting stays in Meetings until its time has passed. No mail is sent about meetings.
- A series repeats every weekday (starting on one), every week or every two weeks, through a last day. From 2 to 260 dates must remain, all within the next two years. A last day that's more than four years after the first is refused outright.
- Each date has the first one's length, and its time on your clock in the zone that you have when you book. A skipped time moves forward and a repeated one means the first round, though the first date is always the very time that you picked.
- A date is skipped if it begins on one of your days off, or overlaps another of your meetings. A guest who has another meeting then gets a request, and doesn't stop the series.
- You force a series, or all of its requests, as a whole. Only the dates that didn't fit then read "Forced in", counting the earlier ones, whether those were forced or not.
- "Accept all" takes the requests that haven't begun, apart from those that overlap another of your meetings. Dates that read "Declined" stay so, but one that you declined and that has since been moved is a request again, and is included.
- "This and later" starts from a date that isn't canceled or over, and is refused if that date has moved since you looked. Declining and editing pass over canceled dates.
- "Edit this and later" passes on just the fields that you changed in the form, and emptying the note is a change. Each date keeps its own title or note otherwise, so saving the form as it was changes nothing.
- Canceling this and later leaves the chosen date listed as canceled, and removes the later ones, even those that were canceled already. It says that the series ends there, unless an earlier date is then moved past it.
- A series is always one row under "Coming up". Its title and next date are those of the first date that isn't canceled or over, and it counts such dates as remaining, whatever you answered. Its requests make one card, and count once in the badge.
- Someone who's disabled, or hasn't accepted their invitation, can't be invited to a meeting, and a search for times that names them is refused. When a meeting moves, a guest who's been disabled counts as having declined, and reads "No answer yet" once they're enabled.
- While someone is disabled, every meeting shows "Account disabled" in place of their answer, and the list doesn't call it confirmed or count them as waiting or declined. Disabling cancels and declines nothing, so enabling them shows their answers again.
- A meeting whose organizer is disabled holds its guests' time until each declines. It tells them so, unless it's canceled or over.
- Names are compared without their case, or their leading, trailing or repeated spaces. Someone who's joining is only told that theirs is taken once they've given the right code, which they can then use with another name.
- Names that were already shared stay. Their owners can change their case or spacing, but can't go back to one after giving it up while someone else still has it.
- Inviting an address again may repeat its name, and withdrawing the invitation frees it. An admin who's added at start-up takes the first free name of "Admin", "Admin 2" and so on.
