# Leeway

Leeway is a shared calendar that accepts a meeting only when your deadline work still fits. It's for colleagues whose calendars look empty while their weeks are full.

You enter tasks with their hours and deadlines, and Leeway lays them into your working time in half-hour pieces, earliest deadline first. When a colleague books you, the pieces slide aside. If they can't, you see which tasks would fall short and by how much, and you decline the meeting or force it in. Colleagues see which times are possible, but never what you're working on. Meetings can repeat, and everyone has their own hours, time zone and time off. NOTES.md has the detailed rules.

## Try it
You need Stet, and Node 22.15 or later. Run this in the project's folder, and open http://127.0.0.1:8081 once the server is built.

    stet run --watch

The example uses next week's Monday, so it works on any day. It shows the times of a browser in American English, in a zone that's a whole or half hour from UTC.

1. **Ann and Bo join.** Press "Create an account", enter ann@example.com, the name Ann and the password `a-password`, and press "Join". The terminal prints a code in place of mailing it. Enter that, and press "Join" again. Then open a private window, and join in the same way as Bo, with bo@example.com.
2. **Ann takes the rest of this week off,** so that her work can only start on Monday. In Hours, she enters today as the first day and this week's Sunday as the last, and presses "Add time off". If today is Sunday, it's both.
3. **Ann enters a task.** In Week, she presses "Add task", calls it Report, and gives it 6 hours, due on next week's Monday at 5:00 PM. She presses "Plan it" and then the arrow for next week. Monday has Report from 9 to 12 and from 1 to 4, which leaves her an hour to spare.
4. **Bo books a meeting that fits.** In Find a time, he types Ann under "With", presses Enter, and goes to next week. He picks 10:00 AM on Monday, calls it Catch-up, and presses "Book it". His list says "Confirmed". Ann isn't asked. Her Monday now has Catch-up from 10 to 11, and Report has slid on until 5.
5. **Bo asks for one that doesn't.** He finds a time with Ann again, and Monday's 2:00 PM is now marked "Ask". He picks it, and the form says "Ann's work wouldn't fit. They'll be asked, and may decline." He calls it Budget, and presses "Book it". His list says "Waiting for 1". He's never told what her work is.
6. **Ann decides.** Her Meetings tab counts 1, and the request says that Report would be "1h short". If she presses "Decline", Report keeps its 6 hours, and Bo reads "1 declined". If she presses "Force it in", Report reads "5h scheduled · 1h unplaced", and Bo reads "Confirmed".

What you enter is saved in the folder data/. To start afresh, stop the server and delete that folder.

## What's proved, and what's only tested
These are the main things that are proved, all of them about the server:
- A task's finished, scheduled and unplaced time adds up to its estimate. Its pieces are in your free working time and before its deadline, and the earliest deadline goes first. Time is only unplaced when there's no room left for it.
- A meeting leaves none of your tasks further short, unless you force it, or force another date of its series along with it.
- A booking or a move is accepted for exactly those guests who are free and working, and whose work fits. The exception is a guest who had declined or is disabled, whom a move never books. A series counts the dates that each guest has already taken.
- You're never booked twice at once, or in the past. Nobody else can book you outside your hours, or while you're disabled.
- Only you can change your tasks and hours, or force or decline a meeting for yourself. Only its organizer can move, edit or cancel a meeting.
- A new meeting has only you and the guests that your page sends. You only put yourself in a meeting if the cost that your page sends back is still the one that the server works out.
- "This and later" changes only the chosen date and the later ones of its series. An edit changes no title or note that's sent back as it was shown.
- A meeting that's named as being in someone's way overlaps that time, they're going to it, and you're in it too.
- The replies that are worked out about your tasks, your week, possible times, costs and bookings never depend on the names of other people's tasks.
- A meeting never shows the answer of someone who's disabled, and a search that names them is refused.
- Nobody is given a name that another account has.

The proofs cover calls that don't panic, and take Stet's store and sign-in on trust. They say nothing of changes that another release saved. Two more rules aren't proved, but are checked on every change. Only staff can set someone else's name, and nobody can add meetings or spells of time off beyond 1,000 of each that are still to come.

These things are only tested:
- Nothing on the page is proved, and nor is turning a moment into the time on your clock.
- It isn't proved that the tasks and hours in a cost reach you as they were worked out, or that each screen shows the right plan, answers and meeting in the way.
- Only tests cover which dates a series has and in what order, which of two tasks is older, and which spellings count as the same name.
- Only tests show that outsiders can't read a meeting's title, note or guests, that others can't tell that you forced it, and that the remaining routes give no task's name away.
- Only tests show that forcing, accepting and booking a series succeed when they should, and that a crash saves all of a change or none of it.

The broadest test, src/office.tests, has three people take generated steps, and compares the server with a plain model. Others run the real page, race requests, and book the largest series that's allowed. src/readme.tests runs the example above on each day of the week. src/access.tests prints three "Not tested" notes, since the list of time zones has nobody's data to leak, and a search or a cost has too many inputs to try every combination.

## Known limits
- A stranger who joins can fill your calendar, since it accepts whatever fits. Disabling them doesn't free the time, so you have to decline each meeting or series.
- Anyone can leave 1,000 canceled meetings in your list, with titles that they chose. You can't remove those before their time passes, even once that person is disabled.
- Someone can pass for a colleague by using a look-alike letter, such as a Cyrillic "А", or an invisible character. The list of colleagues shows only names, so a title or a note can go to the wrong person. The name "You" is allowed too.
- A colleague who tries a few searches can work out how much time you can spare and when your work is due, though never what it is.
- Taking time off doesn't tell you of the meetings in it. They stay accepted, and their organizers still read "Confirmed".
- A task that can't be finished still takes all the time that there is, even from a small, newer task with the same deadline.
- In a very short window, such as a phone on its side, you can force a meeting while part of its cost is scrolled out of sight. Nothing says how many tasks there are.
- An open form for one meeting goes on saying who will be asked, even after that has changed. The booking itself goes by their calendars as they then are.
- The week's blocks don't say which round of a repeated hour they're in, so on a phone the two rounds look alike.
- In the week, a request's block, or one in a repeated hour, can be too narrow for its time.
- A request that passes midnight reads as two in the week, and the second day's block asks for 12:00 AM.
- If you open a link to a search that names you, you're listed as "Inactive account", and have to remove that to see the times.
- A link that names a guest twice shows them twice, as in "With Bo and Bo". The server still books them once.
- Stet's pages are experimental, and `stet doc KNOWN.pages` lists their known bugs.

## The code
    stet test           # runs the tests. Add --scripts to try the built server too
    stet prove          # proves the claims
    stet accept         # records the stored types, after they change
    stet release        # writes a release of the server, with the page in it, to out/

- src/planner.stet and src/impact.stet are the idea, as pure functions. src/calendars.stet feeds them one person's data, and src/in_turn.stet answers a series' dates.
- src/parties.stet loads the people who are asked about a time. src/finder.stet asks them about a week, src/asking.stet about one meeting, and src/new_series.stet about a series.
- src/routes.stet lists the files that the page calls. src/state.stet has what's saved and its rules, and src/access.stet says who may see what.
- src/privacy.stet and the lemmas in src/proofs/ are only proved, and never run. src/helpers/ has what the tests share.
- The page starts in site/src/app.stet. site/src/agreeing.stet draws the buttons that force a meeting, and site/src/meeting_status.stet says where one stands.
- share/ has the code that both sides use, and package.stet limits what each can access.

The page uses Stet's look, data table, dialogs, menus, popovers, tabs, toasts, tooltips, comboboxes, avatars and icons. It leaves out extra/sortable, since deadlines set the order of tasks; extra/panes, since the task list needs only one width, and goes under the week on a small screen; and the shortcuts widget, since each screen has only a few commands. The week and the grid of times are drawn by hand, since they place things by the clock and aren't rows of records. A series' dates are a plain list, as the meetings are, since there's nothing to sort or filter them by.

## Putting it online
Once a series has been booked, a release from before there were series won't open the data. The time zones are built into the server, so rebuild it with a newer Stet when a country changes its clocks.

Anyone can join, with a code that's mailed to them, and is then everyone's colleague. To let in only those whom staff invite, change share/joining.stet. Staff can invite members and disable them. Admins give roles, and can demote or disable each other.

For a hosting service, run `stet release --verify --target x86_64-linux-gnu` and then `stet deploy docker`, which adds a Dockerfile and out/backup. Ship everything in out/, and give it these settings. `stet doc DEPLOY BACKUPS` has the rest.
- HOST=0.0.0.0 serves other machines, and PORT is 8080 by default. HOSTS lists the names that people call it by, separated by commas, such as notes.example.com or a router's nas.lan or nas.fritz.box. The server refuses any other, apart from an address or a local name such as localhost.
- STET_BEHIND_PROXY=https says that a proxy in front of it handles TLS. With no proxy, as on a local network, set it to `none`. Passwords and cookies then travel unencrypted.
- DATA is the folder that it saves in, which has to be on a disk that lasts. After the first start, set DATA_THERE=1, so that it won't start empty if that disk is missing. Back it up with `out/backup --from FOLDER --to NEW_FOLDER`, and never with cp.
- ADMIN_EMAIL and ADMIN_PASSWORD add an admin. Use an address that's yours, since its mail can reset the password. If no admin can sign in, a new address adds another.
- SMTP is the mail relay's HOST:PORT, and SMTP_LOGIN is user:password@HOST if it needs a login. MAIL_FROM is the sender's address, and SITE_URL is where a mail's links lead. Nobody can join until mail is set up. To try a built server without a relay, set SMTP=log.
