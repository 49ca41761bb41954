#!/usr/bin/env python3
# Compares how the built server reads pasted descriptions with a plain model of README.md's rules.
import functools
import json
import random
import re

from service import call, running, send

rng = random.Random(1)


def word(pattern):
    return rf"(?<!{LETTER})(?:{pattern})(?!{LETTER})"


def phrase(text):
    return GAP.join(map(word, text.split()))


LETTER = "[a-zà-öø-ÿа-я]"  # Those that are drawn below, in lower case.
GAP = r"[\s,.;]*"
FIGURE = r"[\d½¼¾⅓⅔⅛]"
NUMBER = rf"(?<!{FIGURE})\.?{FIGURE}+(?:[.,/⁄]\d{FIGURE}*)*(?!{FIGURE}|[.,/⁄]\d)"
FRACTION = r"\s+[½¼¾⅓⅔]|(?:\s+|-)(?:1/2|1/4|3/4|1/3|2/3)"
UNIT_WORD = word(r"chains?|chs?|rods?|rds|(?<!\d)rd|poles?|perch|perches|feet|foot|ft|links?|lks?")
AMOUNT = rf"{NUMBER}(?:{FRACTION})?{GAP}(?:{UNIT_WORD}|['’](?!['’]))"
DISTANCE = rf"{AMOUNT}(?:{GAP}(?:{word('and')}{GAP})?{AMOUNT})*"
MARK = rf"(?!{FIGURE}|{LETTER})[^\s,.;]"
DUE = rf"(?:{word('due')}{GAP})?"
POINT = DUE + word("north|east|south|west|[nesw]")
BELOW_ONE = rf"\.?(?:[½¼¾⅓⅔⅛]|1[/⁄]2|2/3)(?!{FIGURE}|[.,/⁄]\d)"  # Those that are drawn below.
BY_ITSELF = rf"{BELOW_ONE}(?!{GAP}(?:{MARK}|deg))"
ANGLE_START = rf"{word('north|south|[ns]')}{GAP}(?!{BY_ITSELF}){NUMBER}"
IN_ANGLE = rf"(?!{ANGLE_START}|[ew])(?:{NUMBER}|{MARK}|{word(f'{LETTER}|and|(?:deg|min|sec){LETTER}*')})"
WITH_ANGLE = rf"{DUE}{ANGLE_START}(?:{GAP}{IN_ANGLE})*{GAP}{word('east|west|[ew]')}"
RUNS = rf"(?s){word('running|runs')}.*{AMOUNT}"
LEAD_IN = rf"{GAP}(?:{word('for')}{GAP})?(?:{phrase('a distance of')}{GAP})?"
ENDING = rf"{GAP}(?:\Z|{word('and')}{GAP}\Z|{word('to|along|with')}|{phrase('more or less')})"
DECIMAL_POINT = rf"\.\Z|(?<!{LETTER})(?:\.[\s,.;]*|,)\Z"
DOUBT = rf"{WITH_ANGLE}|{AMOUNT}|{word('curve|curving|arc|radius|chord')}"


def spans(pattern, text):
    """Returns the longest match from each place."""
    return [match.span(1) for match in re.finditer(rf"(?=({pattern}))", text)]


def may_come_between(text, has_angle):
    if re.fullmatch(LEAD_IN, text):
        return True
    if re.search(rf"{LETTER}\Z|{word('and')}(?:{GAP}{MARK})*{GAP}\Z", text):
        return False
    return has_angle and re.match(GAP + word("along|with"), text) and (
        re.search(rf"{phrase('distance of')}{GAP}\Z", text) or not re.search(rf"{FIGURE}|{UNIT_WORD}", text))


def written_call(wording):
    """Tries every bearing with every distance."""
    text = wording.lower()
    for has_angle, pattern in [(True, WITH_ANGLE), (False, POINT)]:
        for start, end in spans(pattern, text):
            for first, last in spans(DISTANCE, text):
                before, between, after = text[:start], text[end:first], text[last:]
                if (end <= first
                        and (re.fullmatch("thence" + GAP, before) or (has_angle and before[-1].isspace()))
                        and not re.match("thence" + GAP + POINT, before)
                        and may_come_between(between, has_angle)
                        and not re.search(DECIMAL_POINT, text[:first])
                        and re.match(ENDING, after)
                        and not any(re.search(DOUBT, rest) for rest in [before, between, after])):
                    return " ".join(f"{wording[start:end]} {wording[first:last]}".split())
    return None


@functools.cache
def as_entered(token, text):
    """Returns what a call gets when it's one of `calls`."""
    if text is not None:
        response, reply = send(token, "POST", "/deeds", {"book": "1", "page": 1, "calls": [text]})
        if response.status != 400:
            return json.loads(reply)["courses"][0]
    return {"call": None, "azimuth": None, "distance": None}


def expected(token, text):
    opening, *wordings = re.split(f"(?i)(?={word('thence')})", text)
    calls = [written_call(wording) for wording in wordings]
    if re.search(WITH_ANGLE, opening.lower()) or re.search(RUNS, opening.lower()):
        opening, wordings, calls = "", [opening, *wordings], [None, *calls]
    return opening, [{**as_entered(token, written), "number": at + 1, "wording": wording, "is_typed": False}
                     for at, (wording, written) in enumerate(zip(wordings, calls))]


BEARINGS = ["N 45 E", "S. 2 W.", "n45°30'15\"w", "South 1 degree\nEast", "due N 5-30 E", "North", "due west", "E.",
            "N 95 E", "N 12½ E", "N 4°,5 E", "S 7 ¼° W", "N 77-1/2 W", "N 12⅛ E", "N ½ E"]
ODD_BEARINGS = ["N 121/2 E", "S 12 1⁄2 W", "N 1⁄2 E", "N ½° E", "S 1/2 deg. W", "N 0½ E", "N 45 degs. and 30 mins. E",
                "S 45d 30m 15s W", "N 45˚30‘15“ E", "N 45–30 W", "S 45* E", "N 45:30 E", "N 45 by E", "N 45"]
DISTANCES = ["120.50 feet", "1,320 FT.", "4 chains 10 links", "4 chs., and\u00a010 lks", "7’", "20poles", "5 chains",
             "12.25 rods", "1/2 chain", "8''", "9", "40 1/2 poles", "3¾ chains", "120-1/4 ft", "2\u2009⅔ ch 10½ lks",
             "12-½ feet", "5 1/20 chains", "12¼ poles", "3rd", "3 rd", "3½rd", "3 1/3rd", "20 rods, 330 feet"]
LEAD_INS = ["", "", "for", "a distance of", "For a distance of", "along", "with Brown's fence",
            "along Lot 7, a distance of", "along the land of José"]
ENDINGS = ["", "to a pin", "along the (old) wall", "WITH it", "more or less", "and"]
OTHERS = ["along", "with", "and", "of", "a distance", "more", "Lot 7", "U.S. 40 East", "four", "Mill Rd", "(", ")", "-",
          "a 1/2\" iron rod", "10 acres", "curve", "arc", "Chord", "radius", "curving", "due", "S 1/2 W", "thenceforth",
          "½", "2/3", "23RD Street", "rd", "running", "RUNS", "Run", "Section 9", "É", "Дон"]
GAPS = [" "] * 20 + [", ", ", ", "; ", "\r\n", "\u2009", "", ",", ".", ". ", " ,", " . "]


def joined(parts):
    return "".join(part + rng.choice(GAPS) for part in parts if part)


def noise(most):
    return rng.choices(OTHERS * 3 + BEARINGS + ODD_BEARINGS + DISTANCES, k=rng.randint(0, most))


def random_opening():
    return joined([*noise(2), rng.choice(["", "running", "RUNS"]), *noise(2), rng.choice(["", "40 poles"])])


def random_wording():
    parts = [rng.choice(choices) for choices in [BEARINGS, LEAD_INS, DISTANCES, ENDINGS]]
    for extra in noise(2):
        parts.insert(rng.randint(0, len(parts)), extra)
    return joined([rng.choice(["thence", "Thence", "THENCE"]), *parts])


with running() as session:
    read = total = 0
    for _ in range(200):
        text = random_opening() + " ".join(["", *(random_wording() for _ in range(100))])
        deed = call(session, "POST", "/deeds", {"book": "2", "page": 1, "description": text}, 201)
        opening, courses = expected(session, text)
        assert deed["opening"] == opening and len(deed["courses"]) == len(courses), text
        for course, model in zip(deed["courses"], courses):
            assert course == model, (course, model)
        assert call(session, "GET", f"/deeds/{deed['id']}") == deed
        read, total = read + sum(course["call"] is not None for course in courses), total + len(courses)
    assert total / 10 < read < total / 2, (read, total)  # Both kinds were well tried.
