# Notes

## Open questions
- **Should a meeting be accepted if it takes time from a task that already falls short?** The brief only protects achievable deadlines. For now it isn't, and the owner is asked.
- **Should people be able to move their own blocks?** "Movable" is taken to mean that the calendar moves them. Dragging one would break "earliest deadline first".
- **Who counts as a colleague?** For now, everyone who has an account, and anyone may join. A company should turn that off in share/joining.stet.

## Rules that always hold
**Work**
1. A task's finished, scheduled and unplaced time always adds up to its estimate.
2. Work is only scheduled in my free working time, before its deadline, and one task at a time.
3. The earliest deadline goes first, and no time is left unplaced while there's room for it.

**Meetings**

4. Unless I force it, a meeting never makes an achievable deadline impossible, and never makes a task fall further short.
5. Only I can force a meeting into my calendar, and I'm first shown which tasks would fall short and by how much.
6. A meeting in my working hours is accepted for me whenever my work can slide aside.
7. Nobody else can book me outside my working hours.
8. I'm never in two meetings at once, and no meeting is booked in the past.
9. Only its organizer can move or cancel a meeting, and only I can change my answer to it.

**Who sees and does what**

10. Only I can see the names of my tasks, or change my tasks and my working hours.
11. A colleague sees my name, and at which times I could meet, would have to be asked, or am busy.
12. Only the people in a meeting see its title, its note and who's in it.
13. A visitor sees nothing, and can only join or sign in.
14. Staff also invite and disable people, and admins give roles. Neither sees more of anyone's calendar.
