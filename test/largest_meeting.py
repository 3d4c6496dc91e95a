#!/usr/bin/env python3
# Finds a time for the largest meeting that's allowed, among people whose work reaches two years
# ahead, and books it, and then the largest series, which it then has named as being in everyone's
# way. Someone else then books as many meetings as one person may. It fails if the built server
# refuses too soon or too late, or takes too long to answer.
import datetime
import json
import os
import re
import subprocess
import time
import urllib.error
import urllib.request

GUESTS, TASKS_EACH, MOST_MEETINGS, MOST_DATES = 50, 40, 1000, 260
URL = os.environ["URL"]


def post(person, route, **arguments):
    headers = {"Content-Type": "application/json", "Origin": URL, **person}
    request = urllib.request.Request(f"{URL}/_calls/{route}", json.dumps(arguments).encode(), headers)
    return urllib.request.urlopen(request, timeout=20)


def eventually(attempt):
    for _ in range(400):
        try:
            return attempt()
        except (OSError, IndexError):
            time.sleep(0.05)
    return attempt()


# With SMTP=log, the server prints each mail in its log.
def mailed_code(number):
    with open("server.log") as log:
        return re.findall(r"mail: +(\w{4}-\w{4}-\w{4})", log.read())[number]


def join(number):
    account = {"name": f"Person {number}", "email": f"p{number}@example.com", "password": "a-password"}
    post({}, "account/join", **account)
    reply = post({}, "account/join", **account, code=eventually(lambda: mailed_code(number)))
    return {"Cookie": "; ".join(it.split(";")[0] for it in reply.headers.get_all("Set-Cookie"))}


def days_ahead(count):
    return str(datetime.date.today() + datetime.timedelta(days=count))


def timed(what, person, route, **arguments):
    began = time.monotonic()
    reply = post(person, route, **arguments).read()
    print(f"{what} took {time.monotonic() - began:.2f} s.")
    return json.loads(reply or "null")


def join_with_work():
    people = [join(number) for number in range(GUESTS + 1)]
    for person in people:
        for number in range(TASKS_EACH):
            due = {"date": days_ahead(720 - 15 * number), "minute": 1020}
            post(person, "my_tasks/add", details={"title": "Task", "estimate": 60, "due": due})
    return people


def find_and_book(organizer, guest_ids):
    search = {"guest_ids": guest_ids, "length": 1, "week": days_ahead(14), "any_hour": True}
    began = time.monotonic()
    days = json.load(post(organizer, "finder/times", search=search))["days"]
    possible = [it["span"] for day in days for it in day["choices"] if not it["obstacles"]]
    assert len(possible) == 5 * 14, len(possible)

    agenda = {"title": "All hands"}
    post(organizer, "organizing/book", guest_ids=guest_ids, span=possible[0], seen=[], agenda=agenda)
    print(f"Finding and booking took {time.monotonic() - began:.2f} s.")
    [meeting] = json.load(post(organizer, "my_meetings/upcoming"))
    assert [it["answer"] for it in meeting["attendees"]] == ["accepted"] * (GUESTS + 1)


# Every weekday for 52 weeks from a Monday, at this hour in UTC.
def daily_at(hour):
    today = datetime.date.today()
    monday = today + datetime.timedelta(days=28 - today.weekday())
    start = (monday - datetime.date(1970, 1, 1)).days * 48 + hour * 2
    last_day = str(monday + datetime.timedelta(weeks=52, days=-1))
    return {"first": {"start": start, "length": 1}, "repeat": "weekdays", "last_day": last_day}


def book_series(organizer, guest_ids, hour, title="Daily"):
    asked = {"guest_ids": guest_ids, "pattern": daily_at(hour)}
    terms = timed("Previewing a series", organizer, "new_series/preview", **asked)["terms"]
    assert len(terms["spans"]) == MOST_DATES, len(terms["spans"])
    booking = {**asked, "seen": terms, "agenda": {"title": title}}
    return timed("Booking it", organizer, "new_series/book", **booking)


def dates_of(person, series_id):
    listed = timed("Listing meetings", person, "my_meetings/upcoming")
    return [it for it in listed if it.get("series") and it["series"]["id"] == series_id]


def use_series(organizer, guest, guest_ids):
    dates = dates_of(organizer, book_series(organizer, guest_ids, 10))
    answers = [it["answer"] for date in dates for it in date["attendees"]]
    assert answers == ["accepted"] * MOST_DATES * (GUESTS + 1)

    # This one is outside everyone's hours.
    series_id = book_series(organizer, guest_ids, 19)
    terms = timed("Offering its requests", guest, "my_series/offer", series_id=series_id)["terms"]
    timed("Accepting all", guest, "my_series/accept_all", series_id=series_id, seen=terms)
    assert [it["my_answer"] for it in dates_of(guest, series_id)] == ["accepted"] * MOST_DATES

    first, change = terms["occasions"][0], {"was": {"title": "Daily"}, "now": {"title": "Nightly"}}
    timed("Declining them", guest, "my_series/decline_onward", seen=first)
    timed("Editing them", organizer, "my_series/edit_onward", seen=first, change=change)
    shown = [(it["my_answer"], it["agenda"]["title"]) for it in dates_of(guest, series_id)]
    assert shown == [("declined", "Nightly")] * MOST_DATES
    timed("Canceling them", organizer, "my_series/cancel_onward", seen=first)
    assert [it["stage"] for it in dates_of(guest, series_id)] == ["canceled"]


def name_clashes(organizer, guest, guest_ids):
    title = "é" * 120
    series_id = book_series(organizer, guest_ids, 14, title)
    search = {"guest_ids": guest_ids, "length": 16, "week": days_ahead(42), "any_hour": True}
    days = timed("Finding among clashes", organizer, "finder/times", search=search)["days"]
    named = [it["clash"]["title"] for it in days[0]["choices"][28]["obstacles"]]
    assert named == [title] * (GUESTS + 1)

    # Once a guest has declined, they can ask all the others for the same dates.
    first = dates_of(guest, series_id)[0]
    post(guest, "my_series/decline_onward", seen={"id": first["id"], "span": first["span"]})
    others = [it["id"] for it in json.load(post(guest, "finder/colleagues"))]
    asked = {"guest_ids": others, "pattern": daily_at(14)}
    dates = timed("Previewing clashes", guest, "new_series/preview", **asked)["dates"]
    named = [it["clash"]["title"] for date in dates for it in date["obstacles"]]
    assert named == [title] * MOST_DATES * GUESTS

    requests = book_series(guest, others, 14)
    listed = [it["cost"] for it in dates_of(organizer, requests)]
    offered = timed("Offering clashes", organizer, "my_series/offer", series_id=requests)["dates"]
    assert [it["clash"]["title"] for it in listed + offered] == [title] * 2 * MOST_DATES


def book_until_refused():
    organizer, tomorrow = join(GUESTS + 1), int(time.time()) // 1800 + 48
    for number in range(MOST_MEETINGS + 1):
        span, agenda = {"start": tomorrow + 24 * number, "length": 1}, {"title": "Handover"}
        try:
            post(organizer, "organizing/book", guest_ids=[], span=span, seen=[], agenda=agenda)
        except urllib.error.HTTPError as refusal:
            assert (number, refusal.code) == (MOST_MEETINGS, 400), (number, refusal.code)
    assert len(json.load(post(organizer, "my_meetings/upcoming"))) == MOST_MEETINGS


with open("server.log", "w") as output:
    settings = {**os.environ, "SMTP": "log"}
    server = subprocess.Popen([os.environ["PROGRAM"]], env=settings, stdout=output, stderr=output)
    try:
        eventually(lambda: urllib.request.urlopen(f"{URL}/healthz"))
        people = join_with_work()
        guest_ids = [it["id"] for it in json.load(post(people[0], "finder/colleagues"))]
        find_and_book(people[0], guest_ids)
        use_series(people[0], people[1], guest_ids)
        name_clashes(people[0], people[1], guest_ids)
        book_until_refused()
    finally:
        server.terminate()
        server.wait()
