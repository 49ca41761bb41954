# Notes

## Open questions
1. When is a fraction below 1 "by itself", and so not an angle in a pasted description? It's taken to be unless a mark, or a word that begins with "deg", comes next. So `N ½° E` counts as a bearing with an angle, and "the S 1/2 S.W. 1/4" and "the N 1/2 Sec. 9, T2N, R3E" don't.

## Rules that always hold
1. A call is stored with the azimuth that its bearing means, from 0 up to but not including 1,296,000, and due north is 0 on either side.
2. A distance is stored exactly. A call that can't be read exactly is refused, or left unread if it was pasted, and never guessed at or rounded. No call, range or tolerance is used with a comma dropped that README.md says is refused.
3. A search finds every course in its ranges and no other, even if it crosses north.
4. A deed that calls my line from the other end is found.
5. A deed is stored with all of its courses, or not at all.
6. Nobody else sees my searches or can tell that I've saved one, and only I or an admin can remove a deed that I entered.
7. A script's key can't change a deed or make another key, and stops working when it's revoked.
8. Whatever the sort, results that tie are in ascending order of book, page, entry and course.
9. Pages of any size and the sheet give the same courses in the same order, each once.
10. A disabled admin or abstractor can do nothing, by any session or key.
11. No requests, in any order or at once, leave the office without an enabled admin.
12. A pasted deed's opening and wordings, joined in order, are exactly the text that was pasted, whatever is typed later.
13. A course is found only by the azimuth and distance that its `call` means, and an unread one is never found. Once it's typed over, its `call` is what was typed.
14. Only whoever entered a deed, or an admin, can change it, and never by a key.
15. A line that's written with a fraction is found by the same searches and adjoiners as the same line written without one.
16. Every call, range and tolerance that was ever accepted, and still is, means what it did. Apart from pasting, all of those from before fractions still are, unless a later part of a distance isn't shorter than one of the unit just before it.

## Other rules
- The service is for one office, whose deeds are shared and whose searches are private.
- A search's id is a random number of up to 15 digits. Searches are listed in the order that they were saved.
- Several deeds may share a book and page. So a deed that's entered twice is stored twice, and adjoins itself.
- A quadrant's angle is at most 90°. Degrees, minutes and seconds have no decimals, since 45.30 could mean 45°18' or 45°30'.
- Punctuation that could be a decimal point with a stray space is refused. That's a period before a number, unless it ends a word, and a comma between two numbers. So `45. 30`, `45, 30` and `E . 5 chains` are refused, and `E. 5 chains` is 5 chains.
- A typed call ends with its distance, so "to an iron pin" has to be left off. A decimal needs a digit before its point.
- `N.45°E.`, "a distance of", `45°15"` with no minutes and inches are refused, so the abstractor has to retype them.
- A chain is 66 feet, a rod 16.5 and a link 0.66. A distance has each unit at most once, and may be zero.
- A later part of a distance that's too long is refused with the code `long_part`. The units may come in any order, so `1 foot 0.015 chains` is accepted.
- A distance that isn't a whole number of hundredths of a foot, such as 12.25 rods or 120.505 feet, is refused, and never rounded. It's the total that counts, so `1¼ rods 1¼ links` is accepted.
- A whole number before a unit of distance may have ½, ¼, ¾, ⅓ or ⅔, and so may degrees that have no minutes or seconds. The fraction follows the number directly or after white space. In figures, it follows white space or just a hyphen. So `12-½`, `12 - 1/2` and `12° ½` are refused.
- A fraction that isn't one of those, or doesn't follow a whole number in one of those ways, is refused with the code `bad_character`.
- A range includes both of its ends, and one that starts at its end has just that bearing. 360° is refused, since 0° to 360° would otherwise mean only north. To search every direction, leave the bearing out.
- Distances whose `max` is under their `min` are refused.
- A saved search matches reversed calls only if it asks to. Adjoiners always do.
- Adjoiners match exactly unless tolerances are given, and never include the course's own deed.
- With `either`, a course that matches both ways is listed once, and not as reversed.
- Sorting by azimuth goes by the stored number, so 5° comes before 355° even in a search across north.
- Books are found and sorted without regard to the case of A to Z, extra spaces or leading zeros, and book 9 comes before book 10. A no-break space, or any other of Unicode's, counts as a space. A page is a whole number from 1.
- In a pasted description, a word is a run of letters of any alphabet, with their accents even if those are separate characters, and any of Unicode's spaces is white space. A number is written in figures, which include `½`, so "twenty feet" isn't a number and a unit. Nor is `20-foot`, but `50'` is.
- In a pasted description, a mark is any other character but a comma, a period or a semicolon. The points of the compass are north, east, south and west, and their initials.
- A pasted bearing with an angle begins at the last north or south that it can. So `thence along U.S. 40, N 5 E 1 rod` has just one, and is read.
- In a pasted course, `rd` directly after a digit isn't a unit, even in `3 1/2rd`. It's still rods in `3½rd`, `3 rd` and `3rds`.
- A pasted course's wording may end with just "and" after its distance, even if it's the last course.
- A description, a book, a search's name or a key's label that has a NUL character is refused, since it couldn't be stored as it is.
- Apart from typing a call for a pasted course, deeds and searches aren't edited. To correct one, remove it and enter it again.
- A `PUT` of a call looks at the deed, then at who is asking, then at the course, and then reads the call. So another abstractor gets 403 even for a missing course.
- `GET /deeds?unread=false` lists every deed, and no list shows an `opening`.
- A book has up to 40 characters, a call or a search's name 200, and a deed 1 to 2,000 calls. A page has up to 500 results, or 100 items of another list.
- A sheet shows the courses as they were at one moment. One of over 100,000 is refused with 422, and never cut short.
- A sheet has an apostrophe before any cell that a spreadsheet would run, or any book that it would change, such as `007`, `3-4`, `MAR12` or `12 A`. Only English months count, and `112`, `12A` and `DB 12` are left as they are.
- An unknown name in a query string is ignored, so a misspelled tolerance gives exact matches only.
- `/healthz` says that the server is up, and doesn't ask the database.
- A key is shown once. It ends when its abstractor changes their password or is disabled, and gets 401 from a route that needs a session.
- There's no password reset.
