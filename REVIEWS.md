# Reviews

## 2027-01-07, at 2d79e86

### What was tried
All of it was on the built server, with Postgres.
- About 150 calls and descriptions by hand: the edges of each rule for fractions, typeset and scanned marks, and prose that looks like a call.
- 600 generated courses with fractions, entered and pasted, against a new model. 60 searches and 60 lists of adjoiners agreed with it, and each search's pages agreed with its sheet under a drawn sort.
- A stranger, another abstractor, an admin, keys and a disabled account. One deed sent eight times at once under one `idempotency-key`, typed calls racing each other and a removal, and a kill and restart during six writers.
- A million courses, where no single page or sheet took over 1.6 s.

Only pasting gave a wrong answer.

### Bug: many bearings that a call would refuse are overlooked in a pasted description
README.md says that "a bearing that a call would refuse … still counts as a bearing with an angle, here and in the opening", as the owner decided in the ticket on fractions. Its only exception is a bearing with only a fraction. `N 121/2 E`, which is `N 12½ E` once its fraction has been flattened, is refused in `calls` but doesn't count. Each of these is a `description` for `POST /deeds`, and gets 201.

1. **A course goes missing, with no sign of it.**

   `Beginning at an oak and running N 121/2 E 40 poles to a gum; thence S 78 E 62 poles`
   - Right: `opening` is empty, course 1 is unread and course 2 is `S 78 E 62 poles`. That's what `N 95 E` or `N 12 1/8 E` gives in the same place.
   - Got: the first line is left in `opening`, and the deed has one course, `S 78 E 62 poles`, as number 1. It isn't in `GET /deeds?unread=true`, and typing the missing call for course 1 gets 409. So no search or adjoiner can find that line.

2. **A course with two bearings is read, and so can't be typed over.**

   `thence N 121/2 E to a gum, and S 78 E 62 poles to a stone`
   - Right: one unread course, since the rest has another bearing with an angle. That's what `N 12½ E` gives.
   - Got: it's read as `S 78 E 62 poles`, with azimuth 367200, and the first line is dropped.

   Likewise, `thence N 45 E 100 feet to a stone, from which an oak bears N 121/2 E` is read, though the ticket's case 6 leaves it unread with `N 95 E`.

These are refused in `calls` too, and each loses the first course when it's put in place of `N 121/2 E` in the first description:

| Kind | Bearings |
|-|-|
| Words | `N 45 degrees and 30 minutes E`, `N 45 deg. 30 mins. E`, `N 45 degs. E`, `N 45d 30m E` |
| Typeset marks | `N 45˚30' E` (U+02DA), `N 45°30‘15“ E` (opening quotes), `N 45°30´ E`, `N 45–30 E` (en dash), `N 12 1⁄2 E` (U+2044) |
| Typewriter marks | `N 45* 30' E`, `N 45o E`, `N 45:30 E` |

### For the owner to decide
Each of these follows README.md or NOTES.md, but could hurt an abstractor.
1. **Other first courses also stay in the opening,** and their deeds aren't listed as unread. That happens to `Beginning at an oak and running North 40 poles to a gum; thence …`, and with `N ½° E` or `N 1/2 degree E` in place of `North`. Those two can't be parts of a section, since they have degrees. See open question 2 in NOTES.md.
2. **Some prose is read as a wrong distance,** and a course that was read can only be mended by removing its deed.

   | After `thence N 45 E` | Read as |
   |-|-|
   | `along County 12 Rd. to a pin` | 12 rods |
   | `along Highway 40 1/2 chain` | 40½ chains |
   | `along ‘Tract 12’ to a pin` | 12 feet |
   | `along the road one hundred and 20 poles` | 20 poles |
   | `along the road l20 feet`, with a letter l for the 1 | 20 feet |
   | `100 feet to a pin, and on twenty feet` | 100 feet |
   | `along a curved line 100 feet` | A straight line of 100 feet |

3. **`12¼ poles` and `10⅓ feet` can't be stored.** A pasted one stays unread until someone types a rounded length. See open question 1 in NOTES.md.
4. **A misspelled tolerance is ignored.** `?bearing_withn=1` got 200, and left out an adjoiner that `?bearing_within=1` found.
5. **A search runs clockwise even between quadrant bearings.** From `N 10 W` to `N 20 W` is saved as 350° of the compass, though whoever typed it probably meant 10°.
6. **A deed that's entered twice adjoins itself.**
7. **One caller can slow the others.** 32 pages of `sort=call` at once, over a million courses, took a small sheet from 0.01 s to 5 s.
8. **The server's log shows who saved a search, and when,** though not what it's for.

## 2027-01-07, again, at ab69b54
The code is the same as in the review above, so its bug is still open.

### What was tried
All of it was on the built server, with Postgres, in places where that review didn't look.
- **Upgrading.** Deeds, searches, a session and a key from an early build (b43a559) were the same under this build. 6,000 generated calls were read or refused just as by the build before fractions (c0461d8). 2,000 of them were pasted too, and meant the same, apart from those like `3rd`.
- **A failing database.** With its connections cut at random, 500 deeds that were retried under an `idempotency-key` were each stored once and whole. Each of 100 sheets was whole or got 503.
- **Two copies on one database,** with up to 64 writers. Retries, revoked keys, new passwords and disabling all held across the copies.
- **Odd requests:** books, page numbers, sorts, another list's `after`, query strings, names and the cells of a sheet. Pages agreed with sheets when the text columns had an English collation.
- **200,000 deeds,** with searches and lists paged to their ends, and 64 sheets of 64,000 courses at once.
- About 50 more descriptions, README.md's examples, guessed passwords, and starting with a taken name or a short password for the admin.

That found two small bugs. Neither loses data or stores a wrong line. No sheet was opened in a spreadsheet.

### Bug: a pasted course is left unread because a word ends in an accented letter
`thence N 45 E along the land of José. 100 feet to a pin`, as a `description`
- Right: it's read as `N 45 E 100 feet`, as it is with `Jose`. By NOTES.md, a period that ends a word can't be a decimal point, and a pasted word is a run of letters of any alphabet.
- Got: one unread course. It's listed as unread, and can be typed.

`José,100 feet` is unread too, while `Jose,100 feet` is read. README.md allows a comma that directly follows a letter.

### Bug: some errors don't name the field that's at fault
README.md says that an error has "the `field` if one is at fault". Each of these gets 400 with no `field`, though `limit=0` and a blank `book` name theirs.

| Request | Right `field` | The `error` that it got |
|-|-|-|
| `GET /searches/:id/courses?sort=page,` | `sort` | `expected a name at byte 5` |
| The same with `sort=Book` | `sort` | `there's no field named Book` |
| The same with `after=zzz` | `after` | `after has to be the value of next from an earlier page in this order` |
| `POST /deeds` with the book `"a\u0000b"` | `book` | `a value is invalid` |
| `POST /searches` with the name `"a\u0000"` | `name` | `a value is invalid` |
| `POST /abstractors` with the password `x` | `password` | `the password is too short. It needs at least 8 characters` |

### For the owner to decide
Each of these follows the written rules, or isn't covered by them, but could hurt an abstractor.
1. **A pasted course can be read with the wrong bearing.** Its deed isn't listed as unread, the call can't be typed over, and the true line is never found.

   | After `thence` | Read as |
   |-|-|
   | `West along County Road N 50 E 330 feet to a pin` | `N 50 E 330 feet` |
   | `East along U. S. 40 East 120 feet`, with a space in `U. S.` | `S. 40 East 120 feet` |
   | `West along the line of Township 2 North, 3 East, a distance of 330 feet` | `North, 3 East 330 feet` |
   | `at right angles to the line N 45 E 100 feet` | `N 45 E 100 feet` |
   | `N 45 E along the road to a stone; then West 100 feet to a pin` | `N 45 E 100 feet` |
   | `North to a gum, and S 78 E 62 poles` | Just `S 78 E 62 poles` |

2. **A distance that's restated in another unit is doubled.** `N 45 E 20 rods, 330 feet` is stored as 660 feet in `calls`, and a pasted course takes both as its distance too.
3. **Some deeds can't leave the unread list without a false call.** `Beginning at a stone, from which an oak bears N 10 W 20 links; thence …` has an unread course 1 that isn't a line. So does an opening with `U.S. 40 East`, or with `Brown's 40 East corner`, where the `s` counts as south. Nothing marks a course as checked, and a typed call can be corrected but not taken back.
4. **A tie line is stored like a boundary.** In `Commencing at the corner; thence North 660 feet to the point of beginning; thence …`, the 660 feet is course 1, so it can give false adjoiners.
5. **An `idempotency-key` lasts a day,** which README.md doesn't say. Once its stored time was moved back a day, a retry entered the deed again.
6. **Paging is slow in some sorts.** Among a million courses, a search across north that found 64,000 took 34 s by pages with `sort=azimuth`, and 0.5 s as a sheet. A search for all of them took 0.8 s a page with `sort=call`, which would be about 25 minutes in all, and is too large for a sheet. With no `sort` it took 39 s in all.
7. **A book with an invisible character isn't found by its name.** `12` with a zero-width space (U+200B) after it, as copying from a web page can leave, is stored, and isn't in `GET /deeds?book=12`.
