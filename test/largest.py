#!/usr/bin/env python3
# Sends the built server the largest deeds and descriptions, and asks it for the largest page and sheet.
import time

from service import call, running

MAX_CALLS, MAX_SHEET_ROWS, MAX_DESCRIPTION = 2_000, 100_000, 200_000

# JSON escapes each no-break space, so this makes the largest body.
LONGEST_CALL = "N 45°30'15\" E".ljust(189, "\u00a0") + "120.50 feet"
LONGEST_BOOK = "\U0001f4d5" * 40


def timed(token, method, path, body=None, status=200):
    began = time.monotonic()
    reply = call(token, method, path, body, status)
    print(f"{method} {path}: {time.monotonic() - began:.2f} s")
    return reply


def deed(calls):
    return {"book": LONGEST_BOOK, "page": 2**63 - 1, "calls": [LONGEST_CALL] * calls}


def paste(token, description, status=201):
    return timed(token, "POST", "/deeds", {"book": "1", "page": 1, "description": description}, status)


def check_descriptions(token):
    # The first makes the largest body. The others have the most words, bearings or amounts in one course.
    for filler in ["\U0001f4d5", "(", "’", "\u0001", "N 1 ", "N1E ", "1ft", "1,", ".", "1½ft", "1-1/2", "1 ½ ", "3rd"]:
        description = ("thence N 1 E " + filler * MAX_DESCRIPTION)[:MAX_DESCRIPTION]
        assert [course["wording"] for course in paste(token, description)["courses"]] == [description]
        assert paste(token, description + filler[0], 400)["field"] == "description"
    assert paste(token, "thence " * (MAX_DESCRIPTION // 7), 400)["field"] == "description"

    # Each of these openings is searched to its end for a bearing or a distance.
    for filler in ["N 1 ", "N 1 x ", "N ½ ", "½", "runs ", "runs 1 ", "e\u0301", "\u0301"]:
        opening = ("N 1 " + filler * MAX_DESCRIPTION)[:MAX_DESCRIPTION - len(" thence")] + " "
        assert paste(token, opening + "thence")["opening"] == opening

    wording = "thence N 1 E 1 foot to ".ljust(MAX_DESCRIPTION // MAX_CALLS, "\U0001f4d5")
    pasted = paste(token, wording * (MAX_CALLS - 1) + "thence up")
    assert [course["distance"] for course in pasted["courses"]] == [100] * (MAX_CALLS - 1) + [None]
    path = f"/deeds/{pasted['id']}"
    assert timed(token, "GET", path) == pasted
    assert timed(token, "GET", "/deeds?unread=true")["items"][-1]["id"] == pasted["id"]
    typed = timed(token, "PUT", f"{path}/courses/{MAX_CALLS}", {"call": LONGEST_CALL})
    assert typed["courses"][-1]["distance"] == 12050
    assert timed(token, "PUT", f"{path}/courses/1", {"call": LONGEST_CALL})["courses"][0]["distance"] == 12050


def check_fractions(token):
    # Each of these fractions is as far as it can be from the start of its number.
    longest = "N 12".ljust(90, "\u00a0") + "½ E " + "40 1/2 poles".rjust(106, "0")
    entered = timed(token, "POST", "/deeds", {"book": "2", "page": 1, "calls": [longest] * MAX_CALLS}, 201)
    assert {(course["azimuth"], course["distance"]) for course in entered["courses"]} == {(45000, 66825)}

    for text, status in [("1" + " " * 65_000 + "1/2 ft", 201), ("½" * 10_000, 400), ("1 1/2ft " * 8_000, 400)]:
        timed(token, "POST", "/searches", {"name": "Long", "distance": {"min": text}}, status)
    path = f"/deeds/{entered['id']}/courses/1/adjoiners"
    assert call(token, "GET", f"{path}?bearing_within=0{'+' * 30_000}1/2")["items"] == []


with running() as token:
    call(token, "POST", "/deeds", deed(MAX_CALLS + 1), 400)
    first = timed(token, "POST", "/deeds", deed(MAX_CALLS), 201)["id"]
    assert len(timed(token, "GET", f"/deeds/{first}")["courses"]) == MAX_CALLS
    for _ in range(MAX_SHEET_ROWS // MAX_CALLS - 1):
        call(token, "POST", "/deeds", deed(MAX_CALLS), 201)

    search = f"/searches/{call(token, 'POST', '/searches', {'name': 'All'}, 201)['id']}/courses"
    page = timed(token, "GET", f"{search}?sort=-call")
    assert len(call(token, "GET", f"{search}?sort=-call&after={page['next']}")["items"]) == 500
    assert len(timed(token, "GET", f"{search}.csv")) == MAX_SHEET_ROWS
    assert len(timed(token, "GET", f"/deeds/{first}/courses/1/adjoiners.csv")) == MAX_SHEET_ROWS - MAX_CALLS

    # One more course is too many, and the sheet is refused rather than cut short.
    call(token, "POST", "/deeds", deed(1), 201)
    assert timed(token, "GET", f"{search}.csv", status=422)["code"] == "too_many"
    timed(token, "DELETE", f"/deeds/{first}", status=204)
    check_descriptions(token)
    check_fractions(token)
