# Reviews

## 2027-01-07, at 2d79e86

### What was tried
All of it was on the built server, with Postgres.
- About 150 calls and descriptions by hand: the edges of each rule for fractions, typeset and scanned marks, and prose that looks like a call.
- 600 generated courses with fractions, entered and pasted, against a new model. 60 searches and 60 lists of adjoiners agreed with it, and each search's pages agreed with its sheet under a drawn sort.
- A stranger, another abstractor, an admin, keys and a disabled account. One deed sent eight times at once under one `idempotency-key`, typed calls racing each other and a removal, and a kill and restart during six writers.
- A million courses, where no single page or sheet took over 1.6 s.

Only pasting gave a wrong answer.

### Bug: many bearings that a call would refuse are overlooked in a pasted description
README.md says that "a bearing that a call would refuse … still counts as a bearing with an angle, here and in the opening", as the owner decided in the ticket on fractions. Its only exception is a bearing with only a fraction. `N 121/2 E`, which is `N 12½ E` once its fraction has been flattened, is refused in `calls` but doesn't count. Each of these is a `description` for `POST /deeds`, and gets 201.

1. **A course goes missing, with no sign of it.**

   `Beginning at an oak and running N 121/2 E 40 poles to a gum; thence S 78 E 62 poles`
   - Right: `opening` is empty, course 1 is unread and course 2 is `S 78 E 62 poles`. That's what `N 95 E` or `N 12 1/8 E` gives in the same place.
   - Got: the first line is left in `opening`, and the deed has one course, `S 78 E 62 poles`, as number 1. It isn't in `GET /deeds?unread=true`, and typing the missing call for course 1 gets 409. So no search or adjoiner can find that line.

2. **A course with two bearings is read, and so can't be typed over.**

   `thence N 121/2 E to a gum, and S 78 E 62 poles to a stone`
   - Right: one unread course, since the rest has another bearing with an angle. That's what `N 12½ E` gives.
   - Got: it's read as `S 78 E 62 poles`, with azimuth 367200, and the first line is dropped.

   Likewise, `thence N 45 E 100 feet to a stone, from which an oak bears N 121/2 E` is read, though the ticket's case 6 leaves it unread with `N 95 E`.

These are refused in `calls` too, and each loses the first course when it's put in place of `N 121/2 E` in the first description:

| Kind | Bearings |
|-|-|
| Words | `N 45 degrees and 30 minutes E`, `N 45 deg. 30 mins. E`, `N 45 degs. E`, `N 45d 30m E` |
| Typeset marks | `N 45˚30' E` (U+02DA), `N 45°30‘15“ E` (opening quotes), `N 45°30´ E`, `N 45–30 E` (en dash), `N 12 1⁄2 E` (U+2044) |
| Typewriter marks | `N 45* 30' E`, `N 45o E`, `N 45:30 E` |

### For the owner to decide
Each of these follows README.md or NOTES.md, but could hurt an abstractor.
1. **Other first courses also stay in the opening,** and their deeds aren't listed as unread. That happens to `Beginning at an oak and running North 40 poles to a gum; thence …`, and with `N ½° E` or `N 1/2 degree E` in place of `North`. Those two can't be parts of a section, since they have degrees. See open question 2 in NOTES.md.
2. **Some prose is read as a wrong distance,** and a course that was read can only be mended by removing its deed.

   | After `thence N 45 E` | Read as |
   |-|-|
   | `along County 12 Rd. to a pin` | 12 rods |
   | `along Highway 40 1/2 chain` | 40½ chains |
   | `along ‘Tract 12’ to a pin` | 12 feet |
   | `along the road one hundred and 20 poles` | 20 poles |
   | `along the road l20 feet`, with a letter l for the 1 | 20 feet |
   | `100 feet to a pin, and on twenty feet` | 100 feet |
   | `along a curved line 100 feet` | A straight line of 100 feet |

3. **`12¼ poles` and `10⅓ feet` can't be stored.** A pasted one stays unread until someone types a rounded length. See open question 1 in NOTES.md.
4. **A misspelled tolerance is ignored.** `?bearing_withn=1` got 200, and left out an adjoiner that `?bearing_within=1` found.
5. **A search runs clockwise even between quadrant bearings.** From `N 10 W` to `N 20 W` is saved as 350° of the compass, though whoever typed it probably meant 10°.
6. **A deed that's entered twice adjoins itself.**
7. **One caller can slow the others.** 32 pages of `sort=call` at once, over a million courses, took a small sheet from 0.01 s to 5 s.
8. **The server's log shows who saved a search, and when,** though not what it's for.
