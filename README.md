# Leeway

A calendar that accepts a meeting only when your deadline work still fits.

You enter tasks with their hours and deadlines, and Leeway lays them into your working time in half-hour pieces, earliest deadline first. Colleagues pick from the times that are possible, and your pieces slide aside. If they can't, you see which tasks would fall short and by how much, and you decline the meeting or force it in. Everyone has their own hours, time zone and time off. NOTES.md has the rules.

A meeting can repeat every weekday, every week or every two weeks, for up to 260 dates. Each calendar answers the dates in turn, so they only go in while they fit together. Each date is then an ordinary meeting, and you can also accept all of a series' requests, or decline, edit or cancel a date and the later ones.

When a meeting is in the way of a time, you're told its title and when it is, as long as you're in it too. Any other meeting of a colleague's is just "another meeting". In the grid of times, point at a busy one or tap it.

A deadline is kept as the start of a half hour, and every screen shows that moment. In a zone such as Nepal's, half hours begin at a quarter past and a quarter to. Any other time that's sent to the server rounds down to one, so 5:00 PM there becomes 4:45 PM.

    stet run --watch    # serves it at http://127.0.0.1:8081, and prints the code that you join with
    stet test           # runs the tests. Add --scripts to try the built server too
    stet prove          # proves the claims
    stet accept         # records the stored types, after they change
    stet release        # writes a release of the server, with the page in it, to out/

The first two need Node 22.15 or later.

Anyone can join, with a code that's mailed to them, and is then everyone's colleague. To let in only those whom staff invite, change share/joining.stet. Staff can invite members and disable them. Admins give roles, and can demote or disable each other.

Nobody can take a name that another account has, whatever its case and spacing. Look-alike letters, such as a Cyrillic "о" for a Latin one, aren't caught, and nor are invisible characters.

## What's proved, and what's only tested

The proofs are about the server. Wherever they come up below, these two things are only tested:
- **What you see.** That covers the whole page, turning a moment into the time on your clock, and passing the plan on to the task list and the week.
- **The figures in a cost that you agree to.** When you book, move or accept, it's proved that there's a cost exactly when a task would lose time. It isn't proved that the tasks and hours reach you as they were worked out.

**Proved about the planner,** for any tasks and any free half hours, taken in order:
- A task's finished, scheduled and unplaced time adds up to its estimate.
- Each piece is in free time and before its deadline. Tasks take the free half hours in turn, with none skipped or used twice, and time is only unplaced when none is left before the deadline.
- A task gets all the room before its deadline that it needs and that earlier tasks have left, and only falls short by the rest. More free time never leaves a task further short.
- A meeting "fits" exactly when no task would lose scheduled time. Every task that was fully scheduled then still is, clear of the meeting.

**Proved about your calendar,** for any saved data:
- It has each of your unfinished tasks, and no others. The earliest deadline goes first. Ties go by the tasks' ids, and that this puts the older one first is only tested.
- From the next half hour on, it's busy exactly when you're in a meeting that you accepted or forced, and that isn't canceled.
- From then until your last deadline, its free time is exactly your working time less those meetings. A half hour is working time if all of it is in your hours, and none is at lunch or on a day off.
- Its plan gives each task that task's own pieces.
- The cost that it works out for a meeting lists just the tasks that would lose time, each with its name and how short it would be before and after.

**Proved for every change to the saved data,** and checked again as each is saved:
- Unless you force it, a meeting that's booked, moved or accepted leaves none of your tasks further short. Nor do a series' dates, taken together, unless you force one of them in that same change.
- You're never booked into a time at which you have another meeting, or into the past. Nobody else can book you outside your hours, or while you're disabled.
- Only you can change your tasks and your hours.
- Only its organizer can move, rename or cancel a meeting.
- Nobody can force or decline a meeting for you, or replace the answer that you gave for its time.
- Once you've declined a meeting, only you can put yourself back in it, wherever it's moved.
- A meeting never joins or leaves a series.
- Nobody is given a name that another account has. Which spellings count as the same name is only tested.

**Proved about booking, moving and accepting:**
- A new meeting or series has you and the guests that your page sends, and nobody else. That those are the people on your screen is only tested.
- When a booking or a move goes through, the meeting is accepted for exactly those guests who are free, are working, and whose work fits. The rest are asked.
- The exception is a guest who had declined or is disabled. A move always leaves them with a request.
- Your booking is approved if it's in the next two years, everyone is free and can be invited, it costs you nothing and you saw no cost, and you've organized under 1,000 meetings that are still to come. So is your move of a meeting that's still on, to another such time. A last check of that limit could still refuse either as it's saved. That check, and the counting, are only tested.
- That forcing a meeting or accepting a request succeeds is only tested.
- You only put yourself in a meeting if the cost that your page sends back is still the one that the server works out.

**Proved about series:**
- A calendar answers the dates in the order that it's given them, counting the earlier ones that it took. It accepts a date for a guest exactly when they're free and working, and their work fits. For the organizer, it takes each date that's free, and marks as forced just those that don't fit. That the earliest goes first is only tested.
- Booking saves each of the dates that your page sends back, with those answers, and changes no other meeting. There are 2 to 260 of them, within two years. Working out the dates, and which to skip, is only tested.
- Accepting all books you for just the dates that your page sends back. It changes only your own answers, and only to that series' requests that haven't begun. That it offers every such request, and which of them it marks as forced, are only tested.
- Either way, the combined cost has to be the one that your page sends back. If that's none, no task of yours is left further short. A booking never leaves a guest's task further short.
- "This and later" changes the chosen date and the dates of its series that now begin after it, and no other meeting. Declining and editing pass over canceled dates. Canceling keeps the chosen date and removes the rest.
- Editing gives those dates each field that you changed. A title or a note that's sent back as it was shown changes in no meeting, whether you edit one date or several. That the form sends back an untouched field as it was is only tested.
- These cover the calls that succeed. That a fair call isn't refused, and that a crash leaves all of a change or none of it, are only tested.

**Proved about naming a meeting** (src/clashes.stet), for any person and time:
- The meeting that's named overlaps that time, that person is going to it, and you're in it too. It isn't the one that's being moved, and it has its saved title and time.
- It's the earliest such meeting, and one is named whenever there is one.
- That each screen and refusal asks about the right person and time is only tested. So are the wording, and when a date is put before the time.

**Proved about privacy** (src/privacy.stet). What you're told, even in a refusal, never depends on the names of other people's tasks.
- That's proved for listing your tasks or meetings, opening a week, looking for times, asking a meeting's cost, and booking, moving or accepting one. It's also proved for previewing or booking a series, and for seeing or accepting all of its requests.
- It covers working out the reply. A route's first step of fetching the data, and the saving of a booking or of "Accept all", are left out.
- Other routes, including any new one, are only tested. So is that your own changes never copy a task's name to where others can see it.
- That a meeting's title, note and guests are kept from people who aren't in it is only tested, apart from naming a meeting, above.

**Proved about disabled accounts.** A meeting never shows the answer of someone who's disabled. A search or a series that names them is refused. It's only tested that each route goes by the current accounts, that everyone else's answer is shown rightly, and that others see a forced meeting as simply accepted.

**Checked by the compiler.** Only two functions can look inside a saved task. One is proved to show it only to its owner, and the other returns only its hours and its deadline.

**Checked on every change, and not proved.** Only staff can set someone else's name. Nobody adds meetings or spells of time off beyond 1,000 of each that are still to come.

The proofs cover calls that don't panic, and take Stet's store and sign-in on trust. Those about changes say nothing of rows that another release saved.

**Only tested:**
- src/office.tests has three people take generated steps with their tasks, hours, meetings and series, and be disabled and enabled, in three time zones and across both clock changes. A plain model, in src/model.tests, says which steps are refused and why, and what everyone's tasks, week, meetings and possible times should then be, and which meetings are named.
- src/costs.tests checks that each screen offers to force a meeting exactly when it shows the cost.
- src/repeats.tests, src/new_series.tests and src/my_series.tests cover a series' dates, limits, races, crashes and screens. test/largest_meeting.py books 260 dates for 51 people, which takes about a second. It took under 3 seconds when they all worked around the clock, and had 780 other meetings.
- src/clashes.tests reads the meeting that's named on each screen and in each refusal. src/layout.tests measures in Chromium that a booking form's buttons and cost stay in view, and that a time range in a list of dates stays on one line.
- src/whole_times.tests measures the menus of times, the grid of times and the week's blocks in Chromium, at widths from 320 to 1,280, with a mouse and on a touch screen. It leaves out the week's requests and its repeated hour, whose blocks can be too narrow for a time.
- src/directions.tests looks for Hebrew and Arabic titles and names on each screen and in refusals, and measures where the time beside one is drawn.
- src/guests.tests takes generated steps in the field for guests, and checks that the form and the booking have just the people that it showed.
- src/my_tasks.tests checks in every zone that a task becomes overdue at just the time that it shows, and src/deadlines.tests reads that time on each screen.
- src/names.tests covers each way of getting a name, and data in which two people already share one. src/leavers.tests reads what's shown of someone who's disabled.
- src/zones.tests covers the days on which the clocks change, and src/years.tests checks that each screen gives a date's year.
- src/access.tests checks that no route gives away a task's name, a meeting's title, an email address, or a disabled person's answers and free times. It prints three "Not tested" notes. The list of time zones has nobody's data to leak, and in the tests of email addresses and of disabled people, the finder or a meeting's cost has too many inputs to try every combination.
- Scenes cover accounts and roles, races, lost replies, restarts, and each screen. src/links.tests presses every link on each screen.

A colleague who tries a few lengths can work out how much time you can spare and when your work is due, though never what it is.

## The code
- src/planner.stet and src/impact.stet are the idea, as pure functions. src/calendars.stet feeds them one person's data, and src/in_turn.stet answers a series' dates.
- src/repeats.stet works out a series' dates, src/new_series.stet books them, and src/my_series.stet changes several at once.
- src/clashes.stet finds the meeting that's in someone's way, and site/src/obstacles.stet words it.
- src/state.stet has what's saved and its rules, and src/access.stet says who may see what. src/limits.stet says how much one account may pile up, and src/names.stet keeps names apart.
- share/direction.stet keeps a title or a name from reordering the words around it.
- src/privacy.stet and the lemmas in src/proofs/ are only proved, and never run.
- src/routes.stet lists the files that the page calls. The page starts in site/src/app.stet.
- package.stet limits what the server and the page can access.

The page uses Stet's look, data table, dialogs, menus, popovers, tabs, toasts, tooltips, comboboxes, avatars and icons. It leaves out extra/sortable, since deadlines set the order of tasks; extra/panes, since the task list needs only one width, and goes under the week on a small screen; and the shortcuts widget, since each screen has only a few commands. The week and the grid of times are drawn by hand, since they place things by the clock and aren't rows of records. A series' dates are a plain list, as the meetings are, since there's nothing to sort or filter them by.

## Putting it online
Stet's pages are experimental, and `stet doc KNOWN.pages` lists their known bugs. Once a series has been booked, a release from before there were series won't open the data. The time zones are built into the server, so rebuild it with a newer Stet when a country changes its clocks.

For a hosting service, run `stet release --verify --target x86_64-linux-gnu` and then `stet deploy docker`, which adds a Dockerfile and out/backup. Ship everything in out/, and give it these settings. `stet doc DEPLOY BACKUPS` has the rest.
- HOST=0.0.0.0 serves other machines, and PORT is 8080 by default. HOSTS lists the names that people call it by, separated by commas, such as notes.example.com or a router's nas.lan or nas.fritz.box. The server refuses any other, apart from an address or a local name such as localhost.
- STET_BEHIND_PROXY=https says that a proxy in front of it handles TLS. With no proxy, as on a local network, set it to `none`. Passwords and cookies then travel unencrypted.
- DATA is the folder that it saves in, which has to be on a disk that lasts. After the first start, set DATA_THERE=1, so that it won't start empty if that disk is missing. Back it up with `out/backup --from FOLDER --to NEW_FOLDER`, and never with cp.
- ADMIN_EMAIL and ADMIN_PASSWORD add an admin. Use an address that's yours, since its mail can reset the password. If no admin can sign in, a new address adds another.
- SMTP is the mail relay's HOST:PORT, and SMTP_LOGIN is user:password@HOST if it needs a login. MAIL_FROM is the sender's address, and SITE_URL is where a mail's links lead. Nobody can join until mail is set up. To try a built server without a relay, set SMTP=log.
