# Reviews

## 2027-01-08, at 723ce6a

### Bugs, worst first
1. **The "Week" tab does nothing, and the page panics.**
   - Input: sign in, open Tasks, and press "Week" in the navigation. It's the same from Meetings, Find a time, Hours and the account screen, and on a phone. As a scene, it's `joined("Ann").open_tab("/meetings").click("Week")`.
   - Right answer: the week opens. It's the app's main screen, and this is its tab.
   - What happened: with the built server in Chromium, the screen stays as it was and the page throws an uncaught error. The scene fails with "The page panicked: this link has data that doesn't fit in its address, such as an empty part of its path". The other tabs go on working, and the "Leeway" logo does lead to the week.
2. **A Hebrew or Arabic title scrambles the time of a meeting that's in the way.**
   - Input: Ann sets aside "רופא שיניים" on January 11 from 9:00 to 10:00, with her browser in British English. She presses 09:00 in the grid of times.
   - Right answer: the title between its quotation marks, and then `09:00 – 10:00`, as the ticket words it.
   - What happened: from left to right, the screen reads `You have “10:00 – 09:00 ,”` and then the title. So the range is backwards, and stands where the title belongs. In American English, a series' preview reads `You have “9:00 ,”`, then the title, then `AM – 10:00 AM.` It does the same with "اجتماع الميزانية". The characters are in the right order, so only a picture shows this.
3. **On a phone, the week doesn't tell a repeated hour's two rounds apart.** This is slight.
   - Input: in America/New_York, set aside half an hour called "Deploy" at 1:00 AM (1st) on November 7, 2027, and another at 1:00 AM (2nd). Open that week in a window 390 wide.
   - Right answer: NOTES.md says that the two rounds are side by side, and that a meeting's time in that hour says "(1st)" or "(2nd)".
   - What happened: one block is under the other, and both read "Deploy 1:00 AM – 1:30 AM". Also, in that week's grid of times at 1280 by 800, with "Outside my hours too", the "(2nd)" buttons run off the window's right edge.

### For the owner to decide
README.md or NOTES.md allows each of these. I tried them, and they could hurt someone.
- **A stranger can fill your calendar.** Someone who had just joined booked two series with Ann, and her calendar accepted all 520 dates, which was all her working time for a year. A task of 10 hours that she then added was 8 hours short, and still was once the stranger had been disabled. Her way out is to decline each series. Should joining be by invitation, or disabling free the guests' time?
- **Anyone can pass for a colleague.** "Ann" with a zero-width space after it, or with a Cyrillic "А", is accepted beside the real Ann. The list of colleagues gives nothing but the name, so a meeting's title and note can go to the wrong person. The name "You" is accepted too.
- **A colleague can work out your deadlines.** Four searches showed that someone had between 3 and 4 hours to spare, for work that was due on the Wednesday.
- **Force can be pressed with part of the cost out of sight.** At 844 by 340, a phone on its side, the cost shows one of three tasks in full. The rest need scrolling in its box, under a faint shadow, and nothing says how many there are.

### What I tried, and found nothing wrong with
- **The built server:** a visitor, an outsider, an admin and a guest each trying to change a meeting; ten people racing for two spare hours; `kill -9` and a restart; a journal cut in half, which it refuses to open; inviting an address that has an account; years 0 and 9999, the furthest half hours and odd time zones; 300 tasks with one deadline.
- **The page:** a cost that changes under "Accept"; a date that moves while "Decline this and later" is being confirmed; a guest who's booked while the form is open; a double click on "Decline"; "Edit this and later" with nothing typed. In a copy with the Week tab bypassed, 24 random walks of 150 to 200 steps found no other panic.
- **The largest inputs, in Chromium:** 51 people with 780 shared meetings, a series of 260 dates for 51 people, and 3,000 tasks. No screen took over 3 seconds.
- **The proofs:** in a copy, I planted four slips, and all 257 claims were still proved. They showed a guest who had declined as going, made the check on the 1,000 meetings refuse every booking, and gave a meeting's cost and a series' cost as "0h short". None is in the program, and I didn't run the tests on them. README.md now says that these parts aren't proved.

## 2027-01-08, at d57536e
A second look at the same code, so the bugs above still stand. I saw each of these with the built server, in Chromium. I found no bug in the server.

### Bugs, worst first
1. **A colleague whose name is typed under "With", but not picked, is left out with no warning.**
   - Input: Cy sets aside January 13 from 2 to 3 PM. In Find a time, Ann types "Cy" under "With", and then presses Tab or clicks elsewhere. She presses 2:00 PM on January 13, gives a title, and presses "Book it".
   - Right answer: while the screen reads "With Cy", the times are those that Cy can make, so 2:00 PM is busy. Or else it's plain that he hasn't been added.
   - What happened: the field still read "Cy", and 2:00 PM was green, for "Everyone's work still fits". The booking form names no guests. The meeting was booked for Ann alone, and Cy got nothing. The only sign is a small "Just you" in her list afterwards, beside "Confirmed". Pressing Enter in the field does add him.
2. **On a small phone, working hours can't be read, and the grid of times runs off the edge.**
   - Input: in American English, 360 wide, open Hours and set Monday to run from 10:30 AM to 10:30 PM. Then set aside 10 AM to noon on January 11, and open that week in Find a time. Do the same at 320 wide, which src/layout.tests counts as a small phone.
   - Right answer: each time can be read, with its AM or PM, and the grid fits the screen.
   - What happened: at 360, Monday's start and end both read "10:30 …". At 320, the starting hours read "9:0…" and "5:0…". The grid makes the page 370 wide, so at 320 its third column is cut in the middle of "10:00 AM", and the navigation is pushed off the bottom. Both fit at 375.
3. **An open booking form goes on saying who will be asked, after that has changed.** This is slight.
   - Input: Bo has 200 hours due on January 22. Ann picks 10:00 AM on January 21 with him. He finishes the task, and five seconds later she presses "Book it".
   - Right answer: the form says what pressing it will do, as it does for her own cost.
   - What happened: it still read "Bo's work wouldn't fit. They'll be asked, and may decline.", and he was booked without being asked. The other way round, if he adds the task while the form is open, it warns of nothing and he only gets a request.
4. **The week gives a wrong time for a request that passes midnight.** This is slight.
   - Input: Ann asks Bo for "Release" from 11 PM on January 11 to 1 AM. He opens that week.
   - Right answer: she asked for 11:00 PM, and for no other time.
   - What happened: Monday reads "Ann asks for 11:00 PM" and Tuesday reads "Ann asks for 12:00 AM", as if there were two requests.
5. **A link to a search calls your own account inactive.** This is slight.
   - Input: Ann adds Bo in Find a time, and sends him the page's address, `/meet?guests=` and his id. He opens it.
   - Right answer: his own times. His account is active, and the server allows a search that names him.
   - What happened: he's listed as "Inactive account", and told to remove it to see the times.

### For the owner to decide
NOTES.md or the page allows each of these. I tried them, and they could hurt someone.
- **Anyone can leave 1,000 messages in your Meetings that you can't remove.** A stranger booked 1,000 meetings with Cy, nearly two years ahead, and canceled each. All stayed under "Coming up" with the stranger's titles, even once the stranger was disabled. A canceled meeting can't be declined, so they stay until their time passes.
- **Time off says nothing of the meetings in it.** Ann took a week off over a meeting that her calendar had accepted for her. She wasn't told of it, and its organizer still reads "Confirmed".
- **Retitling "this and later" erases the later dates' own notes.** I changed only the title, and the next date's agenda was gone, with no way back. The form does say that every date gets "this title and note", but not that any has a note to lose.
- **A task that can't be finished takes the time of one that could.** With 100 hours due next Friday, a newer task of half an hour with that deadline got no time at all.

### What I tried, and found nothing wrong with
- **Sessions:** two people taking turns in one browser, with typing left behind, a second tab and Back; a session that ends over an open task, and then Escape or signing in again; a changed password; a disabled person asking for a reset link, or joining again.
- **Tasks and hours:** "1,000", "2,5", "1:30" and the like as hours; double and triple clicks on "Finish" and "+30m"; time recorded while the task is being edited; a reload with a form half filled in; sorting and paging; the Tasks screen left open past a deadline, in a scene; every zone name that Chromium knows; half hours that pass midnight in Nepal.
- **The rest of the page:** a request that arrives under the pointer just before "Accept"; presses while the server is down, and then a restart; odd addresses; emoji, markup and control characters in names and titles; long names and links at four widths.
- **Running it:** upgrading data from the project's first version, with a shared name and a decline in it; going back after a series, which is refused and harms nothing; ADMIN_EMAIL set to a member's or an invited address; `stet release`. I couldn't try `--verify`, `stet deploy docker` or backups, whose tools aren't on this machine.
- **Load:** 4,000 requests with full notes for someone with 300 tasks, whose page opened in about 2 seconds; 730 separate days off; and an account with 17,700 tasks and 1,000 requests, which didn't slow anyone else's saves.
