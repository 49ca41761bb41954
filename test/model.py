#!/usr/bin/env python3
# Compares the built server's searches, pages, sheets and adjoiners with a plain model of SPEC.md.
import itertools
import math
import random

from service import call, running

DEGREE = 3600
TURN = 360 * DEGREE
rng = random.Random(1)
spellings = {}  # How each deed's book was written.

# These are few and close together, so that many courses tie or sit on a range's end.
ANGLES = [0, 1, 59, 5 * DEGREE, 5 * DEGREE + 1, 5 * DEGREE + 2400, 45000, 163815, 90 * DEGREE - 1, 90 * DEGREE]
DISTANCES = {
    "4 chains 10 links": 27060,
    "270.60 feet": 27060,
    "270.61 feet": 27061,
    "300 feet": 30000,
    "20 rods": 33000,
    "500 links": 33000,
    "20½ poles": 33825,
    "5 chains 12-1/2 links": 33825,
    "338.25 feet": 33825,
    "4 2/3 chains": 30800,
    "308 feet": 30800,
    "1,320 ft": 132000,
}
FRACTIONS = {2400: ["⅔", " 2/3"], 1800: [" ½°", "-1/2"]}  # By their arcseconds.

# Each book's spellings, in the order that the books sort in.
BOOKS = [["2", "002"], ["9", " 9 "], ["10"], ["10a", "10A"], ["DB 9", "db  09"], ["DB 10"]]
SORT_FIELDS = ["book", "page", "deed_id", "number", "call", "azimuth", "distance"]


def written(angle):
    if angle % DEGREE in FRACTIONS and rng.random() < 0.5:
        return f"{angle // DEGREE}{rng.choice(FRACTIONS[angle % DEGREE])}"
    return f"{angle // DEGREE}°{angle // 60 % 60}'{angle % 60}\""


def random_bearing():
    first, last, angle = rng.choice("NS"), rng.choice("EW"), rng.choice(ANGLES)
    azimuths = {"NE": angle, "SE": TURN // 2 - angle, "SW": TURN // 2 + angle, "NW": TURN - angle}
    return f"{first} {written(angle)} {last}", azimuths[first + last] % TURN


def enter_deed(token):
    book, page, courses = rng.randrange(len(BOOKS)), rng.randint(1, 2), []
    spelling = rng.choice(BOOKS[book])
    for number in range(1, 11):
        (bearing, azimuth), distance = random_bearing(), rng.choice(list(DISTANCES))
        courses.append({"book": book, "page": page, "number": number, "azimuth": azimuth,
                        "distance": DISTANCES[distance], "call": f"{bearing} {distance}"})
    body = {"book": spelling, "page": page, "calls": [course["call"] for course in courses]}
    deed_id = call(token, "POST", "/deeds", body, 201)["id"]
    spellings[deed_id] = spelling
    return [{**course, "deed_id": deed_id} for course in courses]


def contains(start, end, azimuth):
    return (azimuth >= start or azimuth <= end) if start > end else start <= azimuth <= end


def random_sort():
    """Returns any fields in any order, each in either direction. A field may be named twice."""
    fields = rng.sample(SORT_FIELDS, rng.randint(0, len(SORT_FIELDS)))
    if fields and rng.random() < 0.2:
        fields.insert(rng.randint(0, len(fields)), rng.choice(fields))
    return ",".join(rng.choice(["", "-"]) + field for field in fields)


def sheet_row(item):
    book, azimuth, distance = item["book"], item["azimuth"], item["distance"]
    return [
        "'" + book if book in ["002", " 9 "] else book,  # A spreadsheet would make these 2 and 9.
        str(item["page"]),
        str(item["number"]),
        item["call"],
        f"{azimuth // DEGREE}°{azimuth // 60 % 60:02}'{azimuth % 60:02}\"",
        f"{distance // 100}.{distance % 100:02}",
        "yes" if item["is_reversed"] else "no",
        str(item["deed_id"]),
    ]


def compare(token, path, query, sort, found):
    """Checks the pages and the sheet at `path`. Each of `found` is a course and if it's reversed."""
    for key in reversed([*filter(None, sort.split(",")), "book", "page", "deed_id", "number"]):
        found.sort(key=lambda pair: pair[0][key.lstrip("-")], reverse=key.startswith("-"))
    expected = [{**course, "book": spellings[course["deed_id"]], "is_reversed": is_reversed}
                for course, is_reversed in found]

    items, after = [], ""
    while after is not None:
        page = call(token, "GET", f"{path}?{query}sort={sort}&limit={rng.choice([1, 7, 60])}&after={after}")
        items, after = items + page["items"], page.get("next")
    assert items == expected, (path, query, sort)

    rows = call(token, "GET", f"{path}.csv?{query}sort={sort}")
    assert rows == [sheet_row(item) for item in expected], (path, query, sort)


def check_search(token, courses):
    (start_text, start), (_, end) = random_bearing(), random_bearing()
    least, most = sorted(rng.choices(list(DISTANCES), k=2), key=DISTANCES.get)
    direction = rng.choice(["as_written", "reversed", "either"])
    search = {"name": "A search", "bearing": {"from": start_text, "to": written(end)},
              "distance": {"min": least, "max": most}, "direction": direction}
    low, high = DISTANCES[least], DISTANCES[most]
    left_out = rng.choice([None, None, None, "bearing", "min", "max"])
    if left_out == "bearing":
        del search["bearing"]
        start, end = 0, TURN - 1
    elif left_out:
        del search["distance"][left_out]
        low, high = (0, high) if left_out == "min" else (low, math.inf)

    found = []
    for course in courses:
        forward = direction != "reversed" and contains(start, end, course["azimuth"])
        backward = direction != "as_written" and contains(start, end, (course["azimuth"] + TURN // 2) % TURN)
        if (forward or backward) and low <= course["distance"] <= high:
            found.append((course, not forward))
    search_id = call(token, "POST", "/searches", search, 201)["id"]
    compare(token, f"/searches/{search_id}/courses", "", random_sort(), found)


def check_adjoiners(token, courses):
    line, seconds, hundredths = rng.choice(courses), rng.choice([0, 1, 2, 59]), rng.choice([0, 1])
    found = []
    for course in courses:
        gap = min((course["azimuth"] - line["azimuth"]) % TURN, (line["azimuth"] - course["azimuth"]) % TURN)
        is_near = abs(course["distance"] - line["distance"]) <= hundredths
        if is_near and min(gap, TURN // 2 - gap) <= seconds and course["deed_id"] != line["deed_id"]:
            found.append((course, gap > seconds))
    path = f"/deeds/{line['deed_id']}/courses/{line['number']}/adjoiners"
    query = f"bearing_within=0-0-{seconds}&distance_within=0.0{hundredths}ft&"
    compare(token, path, query, random_sort(), found)


def check_sorts(token, courses):
    """Sorts all of the courses, which have the most ties, by every sort of up to two fields and by longer ones."""
    path = f"/searches/{call(token, 'POST', '/searches', {'name': 'All'}, 201)['id']}/courses"
    keys = [sign + field for field in SORT_FIELDS for sign in ["", "-"]]
    short = [",".join(sort) for size in range(3) for sort in itertools.product(keys, repeat=size)]
    for sort in short + [random_sort() for _ in range(100)]:
        compare(token, path, "", sort, [(course, False) for course in courses])


with running() as session:
    all_courses = [course for _ in range(40) for course in enter_deed(session)]
    key = call(session, "POST", "/keys", {"label": "model", "password": "metes and bounds"}, 201)["key"]
    check_sorts(key, all_courses)
    for _ in range(200):
        check_search(key, all_courses)
    for _ in range(100):
        check_adjoiners(key, all_courses)
