# Leeway

A calendar that accepts a meeting only when your deadline work still fits.

You enter tasks with their hours and deadlines, and Leeway lays them into your working time in half-hour pieces, earliest deadline first. Colleagues pick from the times that are possible, and your pieces slide aside. If they can't, you see which tasks would fall short and by how much, and you decline the meeting or force it in. Everyone has their own hours, time zone and time off. NOTES.md has the rules.

    stet run --watch    # serves it at http://127.0.0.1:8081, and prints the code that you join with
    stet test           # runs the tests. Add --scripts to try the built server too
    stet prove          # proves the claims
    stet accept         # records the stored types, after they change
    stet release        # writes a release of the server, with the page in it, to out/

The first two need Node 22.15 or later.

Anyone can join, with a code that's mailed to them, and is then everyone's colleague. To let in only those whom staff invite, change share/joining.stet. Staff can invite members and disable them. Admins give roles, and can demote or disable each other.

## What's proved, and what's only tested

**Proved about the planner,** for any tasks and any list of free half hours:
- A task's finished, scheduled and unplaced time adds up to its estimate.
- Each piece is in free time and before its deadline. Tasks take the free half hours in turn, with none skipped or used twice, and time is only unplaced when none is left before the deadline.
- A meeting "fits" exactly when no task would lose scheduled time. Every task that was fully scheduled then still is, clear of the meeting.

**Proved about a calendar that has been loaded:**
- Its tasks are planned earliest deadline first, and its free time is clear of its meetings.
- A time is possible exactly when it clashes with none of those meetings, is in working hours, and fits.
- Its list of the tasks that a meeting would cut into is empty exactly when the meeting fits.

**Proved for every change to the saved data:**
- Only you can change your tasks and your hours.
- Only its organizer can move, rename or cancel a meeting.
- Nobody can force or decline a meeting for you, or replace the answer that you gave for its time.

**Checked on every change, and not proved.** A change is refused if it books someone in a meeting that they didn't force and that leaves a task of theirs further short. So is one that books them twice at once or in the past, or in which someone else books them outside their hours.

**Checked by the compiler.** Only two functions can look inside a saved task. One is proved to show it only to its owner, and the other returns only its hours and its deadline.

**Only tested:** loading the right tasks and meetings into a calendar; working hours, time zones and clock changes; that you force a meeting only at the cost that you saw; that no reply gives away a task's name or a meeting's title; races, lost replies and restarts; and everything on the page.

A colleague who tries many times and lengths can estimate how much work you have and when it's due, though never what it is.

## The code
- src/planner.stet and src/impact.stet are the idea, as pure functions. src/calendars.stet feeds them one person's data.
- src/state.stet has what's saved and its rules, and src/access.stet says who may see what.
- src/routes.stet lists the files that the page calls. The page starts in site/src/app.stet.
- package.stet limits what the server and the page can access.

The page uses Stet's look, data table, dialogs, menus, tabs, toasts, tooltips, comboboxes, avatars and icons. It leaves out extra/sortable, since deadlines set the order of tasks; extra/panes, since the task list needs only one width, and goes under the week on a small screen; and the shortcuts widget, since each screen has only a few commands. The week and the grid of times are drawn by hand, since they place things by the clock and aren't rows of records.

## Putting it online
Stet's pages are experimental, and `stet doc KNOWN.pages` lists their known bugs.

For a hosting service, run `stet release --verify --target x86_64-linux-gnu` and then `stet deploy docker`, which adds a Dockerfile and out/backup. Ship everything in out/, and give it these settings. `stet doc DEPLOY BACKUPS` has the rest.
- HOST=0.0.0.0 serves other machines, and PORT is 8080 by default. HOSTS lists the names that people call it by, separated by commas, such as notes.example.com or a router's nas.lan or nas.fritz.box. The server refuses any other, apart from an address or a local name such as localhost.
- STET_BEHIND_PROXY=https says that a proxy in front of it handles TLS. With no proxy, as on a local network, set it to `none`. Passwords and cookies then travel unencrypted.
- DATA is the folder that it saves in, which has to be on a disk that lasts. After the first start, set DATA_THERE=1, so that it won't start empty if that disk is missing. Back it up with `out/backup --from FOLDER --to NEW_FOLDER`, and never with cp.
- ADMIN_EMAIL and ADMIN_PASSWORD add an admin. Use an address that's yours, since its mail can reset the password. If no admin can sign in, a new address adds another.
- SMTP is the mail relay's HOST:PORT, and SMTP_LOGIN is user:password@HOST if it needs a login. MAIL_FROM is the sender's address, and SITE_URL is where a mail's links lead. Nobody can join until mail is set up. To try a built server without a relay, set SMTP=log.
