#!/usr/bin/env python3
"""Runs the built server on a year of one reading a minute, with a crash before the reports.

It then gives every band its own ratio, searches the first four fifths of that time, tries the
limits on a batch, and corrects more readings than one request can remove.

Each day is calm until noon and windy after it, and is down for the first half of its first hour.
"""
import datetime
import json
import os
import subprocess
import timeit
import urllib.error
import urllib.request

LEAD = "the-lead's-test-token"
DAYS = int(os.environ.get("DAYS", 365))
IS_TIMED = DAYS >= 3650  # A shorter mission's report is too quick to time on a busy machine.
BATCH = 10_000
FIRST_DAY = datetime.date(2010, 1, 1)
DATES = [(FIRST_DAY + datetime.timedelta(days=day)).isoformat() for day in range(DAYS + 1)]
TIMES = [f"T{minute // 60:02}:{minute % 60:02}:00Z" for minute in range(1440)]


def at(minute):
    return DATES[minute // 1440] + TIMES[minute % 1440]


def start():
    environment = {**os.environ, "LEAD_TOKEN": LEAD}
    server = subprocess.Popen([os.environ["PROGRAM"]], env=environment, stdout=subprocess.PIPE)
    assert server.stdout.readline(), "the server didn't start"
    return server


def call(token, method, path, body=None):
    headers = {"authorization": f"Bearer {token}", "content-type": "application/json"}
    data = None if body is None else json.dumps(body).encode()
    request = urllib.request.Request(os.environ["URL"] + path, data, headers, method=method)
    with urllib.request.urlopen(request, timeout=60) as reply:
        return json.load(reply)


def status_of(*request):
    try:
        call(*request)
    except urllib.error.HTTPError as refusal:
        return refusal.code
    return 200


def enroll(role):
    return call(LEAD, "POST", "/keys", {"name": role, "role": role})["token"]


def load(pipeline, researcher):
    bands = [{"name": f"band{i}", "min_strength": 2 + i} for i in range(32)]
    call(LEAD, "PUT", "/bands", {"signal_to_noise": 2, "bands": bands})
    seasons = [{"name": f"season{i}", "days": 15} for i in range(24)]
    calendar = {"day_seconds": 86400, "midnight": at(0), "year_start": at(0), "seasons": seasons}
    call(LEAD, "PUT", "/calendar", calendar)

    for first in range(0, DAYS * 1440, BATCH):
        readings = [
            {"start": at(minute), "end": at(minute + 1), "level": 1 if minute % 1440 < 720 else 10}
            for minute in range(first, min(first + BATCH, DAYS * 1440))
        ]
        assert call(pipeline, "POST", "/noise", {"readings": readings})["added"] == len(readings)

    outages = [{"start": at(day * 1440), "end": at(day * 1440 + 30)} for day in range(DAYS)]
    call(pipeline, "POST", "/outages", {"outages": outages})

    # A weak quake in every hour of the first day, the first of them during the outage.
    for hour in range(24):
        quake = {"name": f"q{hour}", "time": at(hour * 60), "strength": 2}
        call(researcher, "POST", "/detections", quake)

    # One a day that's weaker than every band.
    for day in range(DAYS):
        quake = {"name": f"faint{day}", "time": at(day * 1440 + 45), "strength": 1.999999}
        call(researcher, "POST", "/detections", quake)


def check_reports(guest):
    report = call(guest, "GET", "/rates?by=season_and_hour")
    weakest, strongest = report["total"][0], report["total"][31]
    assert weakest["listening_seconds"] == DAYS * 11.5 * 3600, weakest
    assert (weakest["quakes"], weakest["left_out"]) == (11, 13), weakest
    assert strongest["listening_seconds"] == DAYS * 23.5 * 3600, strongest
    assert report["below_bands"] == DAYS, report["below_bands"]

    assert len(report["groups"]) == 24 * 24
    for group in report["groups"]:
        assert (group["bands"][0]["quakes_per_hour"] is None) == (group["hour"] >= 12), group

    intervals = call(guest, "GET", "/bands/band0/intervals?limit=10000")
    assert len(intervals["items"]) == DAYS and intervals["next_from"] is None
    assert one_at_a_time(guest, "intervals") == intervals["items"]


def one_at_a_time(guest, kind):
    paged, next_from = [], at(0)
    while next_from:
        page = call(guest, "GET", f"/bands/band0/{kind}?limit=1&from={next_from}")
        paged += page["items"]
        next_from = page["next_from"]
    return paged


def check_paging(guest):
    """Follows the cursors through the first 60 days of readings."""
    starts, cursor = [], ""
    while cursor is not None:
        page = call(guest, "GET", f"/noise?to={at(60 * 1440)}&limit={BATCH}&cursor={cursor}")
        starts += [reading["start"].replace(".000Z", "Z") for reading in page["items"]]
        cursor = page["next"]
    assert starts == [at(minute) for minute in range(60 * 1440)]
    assert status_of(guest, "GET", "/noise?cursor=null") == 400


def report_seconds(guest):
    return min(timeit.repeat(lambda: call(guest, "GET", "/rates?by=hour"), number=1, repeat=3))


def check_own_ratios(guest):
    """Gives the 16 weaker bands just the mornings, and lets the rest bear the wind exactly."""
    shared, seconds_before = call(guest, "GET", "/bands"), report_seconds(guest)
    bands = [
        {**band, "signal_to_noise": band["min_strength"] / (1 if i < 16 else 10)}
        for i, band in enumerate(shared["bands"])
    ]
    own = {"signal_to_noise": 1_000_000, "bands": bands}
    assert call(LEAD, "PUT", "/bands", own) == own

    report = call(guest, "GET", "/rates?by=season_and_hour")
    hours = [rate["listening_seconds"] / 3600 for rate in report["total"]]
    assert hours == [DAYS * 11.5] * 16 + [DAYS * 23.5] * 16, hours
    for group in report["groups"]:
        deaf = sum(rate["quakes_per_hour"] is None for rate in group["bands"])
        assert deaf == (16 if group["hour"] >= 12 else 0), group

    days = [{"start": at(day * 1440 + 30), "end": at((day + 1) * 1440)} for day in range(DAYS)]
    for kind in "intervals", "unsearched":
        page = call(guest, "GET", f"/bands/band16/{kind}?limit=10000")
        assert page["items"] == [as_sent(day) for day in days], kind

    if IS_TIMED:
        assert report_seconds(guest) < 1.5 * seconds_before
    call(LEAD, "PUT", "/bands", shared)


def check_searches(researcher, guest):
    """Posts 2,000 overlapping searches a year. Every second one reaches down to the weakest band."""
    mornings, seconds_before = one_at_a_time(guest, "intervals"), report_seconds(guest)
    count, days = DAYS * 2000 // 365, DAYS * 4 // 5
    for i in range(count):
        first = i * days * 1440 // count
        search = {"start": at(first), "end": at(min(first + 31 * 1440, days * 1440))}
        strength = 2 + i % 32 if i % 2 else 2
        call(researcher, "POST", "/searches", {"name": f"s{i}", "min_strength": strength, **search})

    off = call(guest, "GET", "/rates?by=season_and_hour")
    call(LEAD, "PUT", "/counting", {"searched_only": True})
    on = call(guest, "GET", "/rates?by=season_and_hour")
    assert on["total"][0]["listening_seconds"] == days * 11.5 * 3600, on["total"][0]
    assert on["total"][31]["unsearched_seconds"] == (DAYS - days) * 23.5 * 3600, on["total"][31]
    for searched, whole in zip(every_rate(on), every_rate(off), strict=True):
        both = searched["listening_seconds"] + searched["unsearched_seconds"]
        assert both == whole["listening_seconds"], (searched, whole)

    assert one_at_a_time(guest, "intervals") == mornings[:days]
    assert one_at_a_time(guest, "unsearched") == mornings[days:]

    if IS_TIMED:
        assert report_seconds(guest) < 2 * seconds_before
    call(LEAD, "PUT", "/counting", {"searched_only": False})


def every_rate(report):
    return report["total"] + [rate for group in report["groups"] for rate in group["bands"]]


def check_batch_limit(pipeline):
    """Uses the time before the mission, so that a batch's size is all that can be wrong with it."""
    spans = [
        {"start": f"2009-01-01T00:00:00.{i:06}Z", "end": f"2009-01-01T00:00:00.{i + 1:06}Z"}
        for i in range(BATCH + 1)
    ]
    readings = [{**span, "level": 1} for span in spans]
    for path, field, rows in [("/noise", "readings", readings), ("/outages", "outages", spans)]:
        assert status_of(pipeline, "POST", path, {field: rows}) == 400
        assert call(pipeline, "POST", path, {field: rows[:BATCH]})["added"] == BATCH


def check_long_removal(pipeline):
    def remove(first, end):
        reply = call(pipeline, "DELETE", f"/noise?from={at(first)}&to={at(end)}")
        return reply["removed"], reply["has_more"]

    first, end = 1, 2 * BATCH + 2
    replies = [remove(first, end) for _ in range(4)]
    assert replies == [(BATCH, True), (BATCH, True), (1, False), (0, False)], replies
    assert remove(end, end + BATCH) == (BATCH, False)

    # Just the readings on either side are left, and the rates have forgotten the rest.
    window = f"from={at(0)}&to={at(end + BATCH + 1)}"
    assert len(call(pipeline, "GET", f"/noise?{window}")["items"]) == 2
    total = call(pipeline, "GET", f"/rates?from={at(first)}&to={at(end + BATCH)}")["total"]
    assert all(band["quakes_per_hour"] is None for band in total), total


def check_long_trim(pipeline):
    """Uses the time that check_long_removal emptied."""
    def half_past(minute):
        return at(minute).replace(":00Z", ":30Z")

    first, last = 10, 10 + BATCH + 1
    readings = [{"start": at(i), "end": at(i + 1), "level": 1} for i in range(first, last + 1)]
    for batch in readings[:BATCH], readings[BATCH:]:
        assert call(pipeline, "POST", "/noise", {"readings": batch})["added"] == len(batch)

    path = f"/noise?from={half_past(first)}&to={half_past(last)}"
    assert call(pipeline, "DELETE", path) == {"removed": BATCH, "has_more": True}
    assert call(pipeline, "GET", path)["items"] == [as_sent(each) for each in readings[BATCH:]]
    assert call(pipeline, "DELETE", path) == {"removed": 2, "has_more": False}

    left = call(pipeline, "GET", f"/noise?from={at(first)}&to={at(last + 1)}")["items"]
    halves = [{**readings[0], "end": half_past(first)}, {**readings[-1], "start": half_past(last)}]
    assert left == [as_sent(half) for half in halves], left


def check_longest_removal(pipeline):
    """Removes 31 days from the third month on, where nothing has been removed yet."""
    first, end = 60 * 1440, 91 * 1440
    assert status_of(pipeline, "DELETE", f"/noise?from={at(first)}&to={at(end + 1)}") == 400

    replies = [call(pipeline, "DELETE", f"/noise?from={at(first)}&to={at(end)}") for _ in range(5)]
    assert [reply["removed"] for reply in replies] == [BATCH] * 4 + [4640], replies
    assert len(call(pipeline, "GET", f"/noise?from={at(first - 1)}&to={at(end + 1)}")["items"]) == 2


def as_sent(reading):
    return {**reading, **{end: reading[end].replace("Z", ".000Z") for end in ("start", "end")}}


server = start()
try:
    pipeline, researcher, guest = enroll("pipeline"), enroll("researcher"), enroll("guest")
    load(pipeline, researcher)
    server.kill()
    server.wait()
    server = start()
    check_reports(guest)
    check_paging(guest)
    check_own_ratios(guest)
    check_searches(researcher, guest)
    check_batch_limit(pipeline)
    check_long_removal(pipeline)
    check_long_trim(pipeline)
    check_longest_removal(pipeline)
    server.terminate()
    assert server.wait(timeout=30) == 0, "the server didn't stop cleanly"
finally:
    server.kill()
