# Reviews

## 2027-01-08, at 723ce6a

### Bugs, worst first
1. **The "Week" tab does nothing, and the page panics.**
   - Input: sign in, open Tasks, and press "Week" in the navigation. It's the same from Meetings, Find a time, Hours and the account screen, and on a phone. As a scene, it's `joined("Ann").open_tab("/meetings").click("Week")`.
   - Right answer: the week opens. It's the app's main screen, and this is its tab.
   - What happened: with the built server in Chromium, the screen stays as it was and the page throws an uncaught error. The scene fails with "The page panicked: this link has data that doesn't fit in its address, such as an empty part of its path". The other tabs go on working, and the "Leeway" logo does lead to the week.
2. **A Hebrew or Arabic title scrambles the time of a meeting that's in the way.**
   - Input: Ann sets aside "רופא שיניים" on January 11 from 9:00 to 10:00, with her browser in British English. She presses 09:00 in the grid of times.
   - Right answer: the title between its quotation marks, and then `09:00 – 10:00`, as the ticket words it.
   - What happened: from left to right, the screen reads `You have “10:00 – 09:00 ,”` and then the title. So the range is backwards, and stands where the title belongs. In American English, a series' preview reads `You have “9:00 ,”`, then the title, then `AM – 10:00 AM.` It does the same with "اجتماع الميزانية". The characters are in the right order, so only a picture shows this.
3. **On a phone, the week doesn't tell a repeated hour's two rounds apart.** This is slight.
   - Input: in America/New_York, set aside half an hour called "Deploy" at 1:00 AM (1st) on November 7, 2027, and another at 1:00 AM (2nd). Open that week in a window 390 wide.
   - Right answer: NOTES.md says that the two rounds are side by side, and that a meeting's time in that hour says "(1st)" or "(2nd)".
   - What happened: one block is under the other, and both read "Deploy 1:00 AM – 1:30 AM". Also, in that week's grid of times at 1280 by 800, with "Outside my hours too", the "(2nd)" buttons run off the window's right edge.

### For the owner to decide
README.md or NOTES.md allows each of these. I tried them, and they could hurt someone.
- **A stranger can fill your calendar.** Someone who had just joined booked two series with Ann, and her calendar accepted all 520 dates, which was all her working time for a year. A task of 10 hours that she then added was 8 hours short, and still was once the stranger had been disabled. Her way out is to decline each series. Should joining be by invitation, or disabling free the guests' time?
- **Anyone can pass for a colleague.** "Ann" with a zero-width space after it, or with a Cyrillic "А", is accepted beside the real Ann. The list of colleagues gives nothing but the name, so a meeting's title and note can go to the wrong person. The name "You" is accepted too.
- **A colleague can work out your deadlines.** Four searches showed that someone had between 3 and 4 hours to spare, for work that was due on the Wednesday.
- **Force can be pressed with part of the cost out of sight.** At 844 by 340, a phone on its side, the cost shows one of three tasks in full. The rest need scrolling in its box, under a faint shadow, and nothing says how many there are.

### What I tried, and found nothing wrong with
- **The built server:** a visitor, an outsider, an admin and a guest each trying to change a meeting; ten people racing for two spare hours; `kill -9` and a restart; a journal cut in half, which it refuses to open; inviting an address that has an account; years 0 and 9999, the furthest half hours and odd time zones; 300 tasks with one deadline.
- **The page:** a cost that changes under "Accept"; a date that moves while "Decline this and later" is being confirmed; a guest who's booked while the form is open; a double click on "Decline"; "Edit this and later" with nothing typed. In a copy with the Week tab bypassed, 24 random walks of 150 to 200 steps found no other panic.
- **The largest inputs, in Chromium:** 51 people with 780 shared meetings, a series of 260 dates for 51 people, and 3,000 tasks. No screen took over 3 seconds.
- **The proofs:** in a copy, I planted four slips, and all 257 claims were still proved. They showed a guest who had declined as going, made the check on the 1,000 meetings refuse every booking, and gave a meeting's cost and a series' cost as "0h short". None is in the program, and I didn't run the tests on them. README.md now says that these parts aren't proved.
