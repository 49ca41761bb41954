# Notes
No question about the spec is open.

## Rules that always hold

### Calls
1. A call is stored with the azimuth that its bearing means, from 0 up to but not including 1,296,000, and due north is 0 on either side.
2. No call, range or tolerance is guessed at or rounded. One that can't be read exactly is refused, or left unread if it was pasted. That includes one with a comma that README.md says is refused, and a distance that isn't a whole number of hundredths of a foot. It's the total that counts, so `1¼ rods 1¼ links` is accepted.
3. A fraction means exactly what it says, so a line that has one is found by the same searches and adjoiners as the same line written without it. Any fraction that README.md doesn't allow is refused, and if that's for its value or for how it follows its number, as in `12⅛`, `12-½`, `12 - 1/2` or `12° ½`, the code is `bad_character`.

### Searches and adjoiners
4. A search finds every course in its ranges and no other, even if it crosses north.
5. A deed that calls my line from the other end is found.
6. Whatever the sort, results that tie are in ascending order of book, page, entry and course.
7. Pages of any size and the sheet give the same courses in the same order, each once.

### Deeds
8. A deed is stored with all of its courses, or not at all.
9. A pasted deed's opening and wordings, joined in order, are exactly the text that was pasted, whatever is typed later.
10. A course is found only by the azimuth and distance that its `call` means, and an unread one is never found. Once it's typed over, its `call` is what was typed.

### Access
11. Only whoever entered a deed, or an admin, can change or remove it.
12. Nobody else sees my searches or can tell that I've saved one.
13. A script's key can't change a deed or make another key, and stops working when it's revoked.
14. A disabled admin or abstractor can do nothing, by any session or key.
15. No requests, in any order or at once, leave the office without an enabled admin.

## Other rules

### Calls
- A quadrant's angle is at most 90°. Degrees, minutes and seconds have no decimals, since 45.30 could mean 45°18' or 45°30'.
- A chain is 66 feet, a rod 16.5 and a link 0.66. A distance may be zero, and has each unit at most once, in any order, so `1 foot 0.015 chains` is accepted. A later part that's too long is refused with the code `long_part`.
- A decimal needs a digit before its point, and punctuation that could be a decimal point with a stray space is refused. That's a period before a number, unless it ends a word, and a comma between two numbers. So `45. 30`, `45, 30` and `E . 5 chains` are refused, and `E. 5 chains` is 5 chains.
- A call that isn't pasted ends with its distance, so "to an iron pin" has to be left off. `N.45°E.`, "a distance of", `45°15"` with no minutes and inches are refused too, so the abstractor has to retype them.

### Deeds
- Several deeds may share a book and page. So a deed that's entered twice is stored twice, and adjoins itself.
- Books are found and sorted without regard to the case of A to Z, extra spaces or leading zeros, and book 9 comes before book 10. A no-break space, or any other of Unicode's, counts as a space, but a zero-width space doesn't. A page is a whole number from 1.
- Apart from typing a call for a pasted course, deeds and searches aren't edited. To correct one, remove it and enter it again.
- A `PUT` of a call looks at the deed, then at who is asking, then at the course, and then reads the call. So another abstractor gets 403 even for a missing course.
- `GET /deeds?unread=false` lists every deed, and no list shows an `opening`.

### Pasted descriptions
- A word is a run of letters of any alphabet, with their accents even if those are separate characters, and any of Unicode's spaces is white space. A mark is any character but a letter, a number, white space, a comma, a period or a semicolon.
- A number is written in figures, which include `½`, so "twenty feet" isn't a number and a unit. Nor is `20-foot`, but `50'` is. Since `rd` is only passed over directly after a digit, as in `3 1/2rd`, it's still rods in `3½rd`, `3 rd` and `3rds`.
- The points of the compass are north, east, south and west, and their initials. A bearing with an angle begins at the last north or south that it can. So `thence along U.S. 40, N 5 E 1 rod` has just one, and is read.
- A fraction below 1 is by itself unless a mark, or a word that begins with "deg", comes next. So `N ½° E` is a bearing with an angle, and "the S 1/2 S.W. 1/4" and "the N 1/2 Sec. 9, T2N, R3E" aren't.

### Searches and adjoiners
- A search's id is a random number of up to 15 digits. Searches are listed in the order that they were saved.
- A range includes both of its ends, and one that starts at its end has just that bearing. 360° is refused, since 0° to 360° would otherwise mean only north. To search every direction, leave the bearing out.
- Distances whose `max` is under their `min` are refused.
- With `either`, a course that matches both ways is listed once, and not as reversed.
- Sorting by azimuth goes by the stored number, so 5° comes before 355° even in a search across north.

### Sheets
- A sheet shows the courses as they were at one moment. One of over 100,000 is refused with 422, and never cut short.
- A sheet has an apostrophe before any cell that a spreadsheet would run, or any book that it would change, such as `007`, `3-4`, `MAR12` or `12 A`. Only English months count, and `112`, `12A` and `DB 12` are left as they are.

### Accounts and keys
- A key is shown once. It ends when its abstractor changes their password, and gets 401 from a route that needs a session.
- There's no password reset.

### Requests
- A book has up to 40 characters, a call or a search's name 200, and a deed 1 to 2,000 calls. A page has up to 500 results, or 100 items of another list.
- A description, a book, a search's name or a key's label that has a NUL character is refused, since it couldn't be stored as it is.
- An unknown name in a query string is ignored, so a misspelled tolerance gives exact matches only.
- `/healthz` says that the server is up, and doesn't ask the database.
