#!/usr/bin/env python3
# Sends the built server the largest deeds, and asks it for the largest page and sheet.
import time

from service import call, running

MAX_CALLS, MAX_SHEET_ROWS = 2_000, 100_000

# JSON escapes each no-break space, so this makes the largest body.
LONGEST_CALL = "N 45°30'15\" E".ljust(189, "\u00a0") + "120.50 feet"
LONGEST_BOOK = "\U0001f4d5" * 40


def timed(token, method, path, body=None, status=200):
    began = time.monotonic()
    reply = call(token, method, path, body, status)
    print(f"{method} {path}: {time.monotonic() - began:.2f} s")
    return reply


def deed(calls):
    return {"book": LONGEST_BOOK, "page": 2**63 - 1, "calls": [LONGEST_CALL] * calls}


with running() as token:
    call(token, "POST", "/deeds", deed(MAX_CALLS + 1), 400)
    first = timed(token, "POST", "/deeds", deed(MAX_CALLS), 201)["id"]
    assert len(timed(token, "GET", f"/deeds/{first}")["courses"]) == MAX_CALLS
    for _ in range(MAX_SHEET_ROWS // MAX_CALLS - 1):
        call(token, "POST", "/deeds", deed(MAX_CALLS), 201)

    search = f"/searches/{call(token, 'POST', '/searches', {'name': 'All'}, 201)['id']}/courses"
    page = timed(token, "GET", f"{search}?sort=-call")
    assert len(call(token, "GET", f"{search}?sort=-call&after={page['next']}")["items"]) == 500
    assert len(timed(token, "GET", f"{search}.csv")) == MAX_SHEET_ROWS
    assert len(timed(token, "GET", f"/deeds/{first}/courses/1/adjoiners.csv")) == MAX_SHEET_ROWS - MAX_CALLS

    # One more course is too many, and the sheet is refused rather than cut short.
    call(token, "POST", "/deeds", deed(1), 201)
    assert timed(token, "GET", f"{search}.csv", status=422)["code"] == "too_many"
    timed(token, "DELETE", f"/deeds/{first}", status=204)
