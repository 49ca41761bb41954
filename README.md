# Deed call search

An HTTP service on Postgres for title abstractors. It stores the courses of recorded deeds, runs saved searches by bearing and distance, finds adjoining deeds that call the same line, and downloads the results as CSV.

## Running it
`stet release` builds it in out/. It needs Postgres 14 or later, and these settings:

| Setting | |
|-|-|
| `DATABASE_URL` | The database, whose tables it creates. No other program may write to them |
| `ADMIN_NAME`, `ADMIN_PASSWORD` | The first admin, who's added once. Starting with a new name adds another |
| `HOST`, `PORT` | Where it listens, which is 127.0.0.1:8080 by default |
| `HOSTS` | The host names that it answers to, once it's deployed |
| `STET_BEHIND_PROXY` | `https` or `http` behind a proxy, or else every caller counts as the proxy when password guesses are limited |

To try it on a development database, build it with `stet build`, and then:

    ADMIN_NAME=admin ADMIN_PASSWORD='metes and bounds' kit/bin/with-database tmp/main

In another shell, log in, enter two deeds, and search them:

```sh
URL=http://127.0.0.1:8080
TOKEN=$(curl -s $URL/login --json '{"name": "admin", "password": "metes and bounds"}' |
  sed 's/.*"token":"\([^"]*\)".*/\1/')
api() { curl -s -w '\n' -H "Authorization: Bearer $TOKEN" "$@"; }

api $URL/deeds --json '{"book": "112", "page": 40, "calls": ["N 2 E 5 chains", "S 88 E 120.50 feet"]}'
api $URL/deeds --json '{"book": "98", "page": 7, "calls": ["S 2 W 330 feet", "N 4 W 19 rods"]}'
SEARCH=$(api $URL/searches --json '{"name": "North lines", "bearing": {"from": "355°", "to": "5°"},
  "distance": {"min": "300 feet", "max": "330 feet"}}' | sed 's/.*"id":\([0-9]*\).*/\1/')
api "$URL/searches/$SEARCH/courses?sort=-distance&limit=50"
api $URL/searches/$SEARCH/courses.csv
api "$URL/deeds/1/courses/1/adjoiners?bearing_within=0-30&distance_within=1ft"
api $URL/keys --json '{"label": "nightly script", "password": "metes and bounds"}'
```

## Handing over to a new admin
1. Restart the service with the new admin's name and a password in `ADMIN_NAME` and `ADMIN_PASSWORD`. The name has to be a new one, since an abstractor who already has it isn't made an admin.
2. The new admin logs in, and changes that password by `POST /password` if anyone else has seen it.
3. They find the old admin's `id` in `GET /abstractors`, and send `POST /abstractors/:id/disable`.

Disabling an admin or an abstractor ends their sessions and keys at once, and they can't log in. Their deeds and searches are kept. Once another admin enables them, they log in with the role that they had, and their old sessions and keys stay ended. Starting with their name in `ADMIN_NAME` doesn't enable them.

An admin who tries to disable or enable themselves gets 403. If two disable each other at the same moment, one succeeds and the other gets 401, which can take a second.

## Routes
Send a session's token or a script's key as a bearer token. In replies, azimuths are in arcseconds and distances in hundredths of a foot.

| Route | Takes | Who |
|-|-|-|
| `POST /login` | `name`, `password` | Anyone |
| `GET /healthz` | | Anyone |
| `POST /logout` | | Session |
| `POST /password` | `old_password`, `new_password` | Session |
| `POST /abstractors`, `GET /abstractors` | `name`, `password` to add one | Admin |
| `POST /abstractors/:id/disable`, `…/enable` | | Admin, for any abstractor or other admin |
| `POST /keys`, `GET /keys`, `DELETE /keys/:id` | `label`, `password` to make one | Session |
| `POST /deeds` | `book`, `page`, and either `calls` or `description` | Session |
| `PUT /deeds/:id/courses/:number` | `call` | Whoever entered the deed, or an admin |
| `DELETE /deeds/:id` | | Whoever entered it, or an admin |
| `GET /deeds`, `GET /deeds/:id` | `?book=&page=&unread=true` for the list | Session or key |
| `POST /searches` | `name`, and any of `bearing`, `distance` and `direction` | Session or key |
| `GET /searches`, `GET /searches/:id`, `DELETE /searches/:id` | | Its owner's session or key |
| `GET /searches/:id/courses`, `…/courses.csv` | `?sort=` | Its owner's session or key |
| `GET /deeds/:id/courses/:number/adjoiners`, `…/adjoiners.csv` | `?bearing_within=&distance_within=&sort=` | Session or key |

- **A call** is a bearing and a distance, and may begin with "thence". A bearing is like `N 45°30'15" E`, `N 45-30-15 E`, `South 2 degrees West` or `due north`. A distance is in chains, links, rods (or poles or perches) and feet, as in `1,320.50 ft` or `4 chains 10 links`.
- **A fraction** may follow a whole number before any unit of distance, or an angle's degrees if no minutes or seconds follow, as in `N 12½° E 40 1/2 poles`. It's ½, ¼, ¾, ⅓ or ⅔, directly after the number or with only white space between them. It may also be one of those five in figures, with only white space or only a hyphen between them, as in `120-1/4 feet`. Any other fraction is refused, and so is one that follows a decimal or has no whole number before it, so half a chain is `0½ chain`. This goes for `calls`, typed calls, pasted courses, a range's ends and tolerances. A `call` keeps its fraction as written, and stored courses aren't read again.
- **In a distance of several parts,** each later part has to be shorter than one of the unit just before it, as 10 links is shorter than a chain. So `20 rods, 330 feet`, which gives one length twice, gets 400, and so does `2 chains 100 links`. That goes for a range's ends and tolerances too, and a pasted course is left unread. A length of under one unit that's given twice, as in `0.5 chains, 33 feet`, is still added up. Deeds and searches that were stored before this rule stay as they were read.
- **Nothing is rounded,** so a distance that isn't a whole number of hundredths of a foot is refused, such as `12.25 poles`, `12¼ poles` or `10⅓ feet`.
- **A comma with a digit directly after it** is refused, unless it directly follows a letter, as in `E,5 chains`, or marks thousands, as in `1,320`. A degree sign isn't a letter. So `E ,5 chains` and `45°,5` get 400, in a call, a range's end or a tolerance. Deeds and searches that were stored before this rule stay as they were read.
- **A search's bearings** run clockwise from `from` to `to`, and each is an azimuth such as `355°30'` or a quadrant bearing. Its `direction` is `as_written`, which is the default, `reversed` or `either`. A result `is_reversed` if it matched from its other end.
- **`sort`** lists any of `book`, `page`, `deed_id`, `number`, `call`, `azimuth` and `distance`, with a minus sign for descending. Results follow those fields, and a minus sign turns only the one that it's on. Results that tie on all of them, or that have no `sort`, are in ascending order of book, page, entry (`deed_id`) and course (`number`). So `sort=-book,-page` lists the latest recording first, with each deed's courses first to last.
- **Lists** take a `limit`, and the last page's `next` as `after`. The list of abstractors isn't paged.
- **There's no limit on one caller's searches,** so a script that runs many at once can slow the office down.
- **An error** is JSON with an `error`, and the `field` if one is at fault, such as `calls[3]`, `sort` or `new_password`. A failed login doesn't say whether the name or the password was wrong.
- **To retry a deed or a search safely,** send the same `idempotency-key` header again.

## Pasting a description
In place of `calls`, `POST /deeds` takes a `description` of up to 200,000 characters, as it's recorded:

```sh
api $URL/deeds --json '{"book": "12", "page": 40, "description":
  "Beginning at a stone; thence along the road N 45 E, a distance of 120 feet to a pin; thence with a curve, chord S 10 E 200 feet."}'
api "$URL/deeds?unread=true"
api -X PUT $URL/deeds/3/courses/2 --json '{"call": "S 10 E 200 feet"}'
```

**These rules go by form alone, so proofread the reply.** For example, `thence N 45 E 100 feet to a pin, and on twenty feet` is read as 100 feet, and `thence at right angles to the line N 45 E 100 feet` as N 45 E. A course that was misread isn't listed as unread, but you can type over it. That goes for deeds that were pasted under older rules too, which aren't read again. A first course that was left in the opening has no number to type over, so remove that deed and paste it with a "thence" added.

**A course with no "thence" needs one added** before you paste. Otherwise it's taken as part of the course before it, or of the opening.

### Courses
Each whole word "thence", in any case, begins a course, whose `wording` runs to the next one or the end. What comes before the first is the deed's `opening`. If that has a bearing with an angle, or has a number and a unit anywhere after the word "running" or "runs", it's course 1 instead, unread, and `opening` is empty. Any other first course stays in the opening with no warning, as in `Beginning at an oak, North 40 poles` or `running North forty poles`. A description with no "thence", or with over 2,000 courses, gets 400.

A pasted deed shows its `opening`, and each course's `wording` and `is_typed`. A deed that was entered by `calls` doesn't have those.

### Reading
A course is read if it has a bearing and then a distance, each spelled as in a call, and all of these hold:
- The bearing directly follows "thence", or it has an angle and follows white space. If a compass point directly follows "thence" or "thence due", the bearing begins there, so `thence West along County Road N 50 E 330 feet` is unread. "Westerly" and "Northwest" aren't points, so with one of those it would be read as N 50 E.
- Between the two is nothing, "for", "a distance of" or "for a distance of". After a bearing with an angle there may instead be text that begins with "along" or "with", if it ends with "distance of" or has no digit and no word for a unit. After such text, the distance doesn't touch a letter before it, as in a scan's `l20 feet`, and the word before it isn't "and", as in `one mile and 200 feet`.
- After the distance the wording ends, or ends with just "and", or goes on with "to", "along", "with" or "more or less".
- The rest has no other bearing with an angle, no number directly followed by a unit, and none of the words curve, curving, arc, radius and chord.

Case, white space, commas, periods and semicolons around these words don't matter, except that what could be a decimal point can't come just before the distance, as in `of ,5 chains` or `of . 5 chains`. A period or a comma that directly follows a letter of any alphabet isn't one, so `José. 100 feet` and `José,100 feet` are read. So is a scan's `l,320 feet`, as 320 feet.

**A bearing with an angle,** here and in the opening, is north or south, a number, and then east or west. After the number there may be only numbers, marks, single letters, "and", and words that begin with "deg", "min" or "sec". So it counts even if a call would refuse it, like `N 95 E`, `N 121/2 E` or `N 45d 30m E`, though it's then never read. One with any other word, like `N forty E` or `N 45 dgs. E`, is overlooked. A fraction below 1 by itself, as in "the N 1/2 E 1/2", names part of a section and isn't an angle.

In a pasted course, `rd` directly after a digit, as in `3rd`, isn't a unit or a word for one. Everywhere else it's still rods, so `N 45 E 3rd` in `calls` is 3 rods.

The course's `call` is its bearing, a space and its distance, as written, without the punctuation around them, and with each run of white space as one space. Searches, adjoiners and sheets treat it like any other.

### Unread courses
Every other course is unread, as is one whose `call` would be refused in `calls`. The deed is still stored. An unread course keeps its number and wording, and has null for `call`, `azimuth` and `distance`. It's in no results or sheets, and asking for its adjoiners gets 409. `GET /deeds?unread=true` lists the deeds that have one.

### Typing a call
`PUT /deeds/:id/courses/:number` takes a `call` for any course of a pasted deed, such as an unread curve's chord or a line that was misread, and replies with the deed. The call is read like one of `calls`, or gets 400. The course keeps its wording, has `is_typed` true, and is then found only by what was typed. Another `PUT` corrects it. A course that was entered by `calls` gets 409, and a missing one 404. Another abstractor gets 403, and a key 401.

A build from before pasting can't show an unread course, so don't go back to one once a deed has been pasted.

## What's proved, and what's tested
The numbers are those of the rules in NOTES.md. A proof sees which functions are called, and with what. It doesn't see what a SQL statement does, and it trusts Stet's libraries.

For a pasted course, the proofs about reading cover only the words that were picked out as its `call`. No proof says that those are the right words, or that every line in the description became a course.

**Reading calls (1, 2, 3)**
- Proved for every text: a call, a range's end or a tolerance is accepted just if it fits the grammar in src/spelling.stet and src/grammar.stet, and is then read as what that says it means. That includes the limit on a distance's later parts. No text has two meanings, and none makes a reader panic.
- Proved: each quadrant's angle becomes the spec's azimuth, below 1,296,000, and due north is 0 on either side. Chains, rods, feet and links add up exactly, and nothing is rounded.
- Proved, once a text has been split into a number and one of the five fractions: a fraction of a degree is the same as its minutes, so 12½° is 12°30'. A distance such as 40½ poles is exactly that long, or is refused.
- Proved, once a distance has been split into just a number, a unit, a number and a unit: it's refused if each half alone would be read as the same length, and the first number is at least 1.
- Proved: no digit or letter is dropped when a call, a range's end or a tolerance is split into words. One that has a broken decimal, such as `45. 30`, is refused.
- Proved: one that has a comma directly before a digit, as in `E ,5 chains`, is refused too. The exceptions are a comma directly after a letter from A to Z, and a comma with a digit before it and just three after it, as in `1,320`.
- Only tested: that `12½`, `12 1/2` and `12-1/2` are all accepted as the same number, and that searches and adjoiners find such a line like any other.
- Only tested: that the grammar has the spellings that deeds use, that the spellings from before fractions mean what they did, and which reason and `field` a refusal gives.
- Checked at run time: the database refuses an azimuth that's out of range, or a negative distance.

**Searches and adjoiners (4, 5)**
- Proved: a search is saved only after its texts have been read as the ranges that they mean. A saved one's filter passes just the courses in its row's ranges, across north too, in the direction that's asked for.
- Proved: the filter for adjoiners passes just the courses of other deeds that are within the tolerances of the line, from either end. A bearing with both of its letters swapped has the opposite azimuth.
- Proved: that filter is the one that a page's or a sheet's query is built from. On a page and in a sheet's row, a course that passes it is marked as reversed just if it only matched from its other end, or the search is only for reversed calls.
- Only tested: the SQL that puts those ranges in a search's row and fetches a search or a line, that the database's answers agree with the filter, and the rest of a sheet. test/model.py compares them with a plain model. Which books a sheet marks is tested against a list, and not in a spreadsheet.

**Whole deeds (8)**
- Proved: nothing of a deed is written until all of its calls, or its description, have been read. Entering it by calls succeeds only after an insert of one course for each call, in order, with what that call means. The only other route that writes courses is the one for typing a call.
- Only tested: that the deed and its courses are committed together and once, and removed together, despite crashes and lost replies. Nothing stops another program from changing the tables.

**Pasted deeds and typed calls (9, 10)**
- Proved: the opening that's cut from a description and the wordings of the courses that are inserted, joined in order, are exactly the text that was pasted. Typing a call saves the course that was fetched with the same number and wording.
- Proved: each course that's inserted or saved has the azimuth and distance that its `call` means, or else has none of the three.
- Proved: a typed call is read like one of `calls`, replaces any call that the course had, and is only saved on a course that has a pasted wording.
- Only tested: where a description is cut, whether its opening is really course 1, which courses are read, and which of their words become the `call`. test/pasting.py compares those with a plain model of the rules above.
- Only tested: the SQL that stores the opening, fetches the course to type, leaves unread courses out of results and lists their deeds, and that a reply shows what's stored. `stet test` rejects a statement that updates an opening or a wording.
- Checked at run time: the database refuses a course that has only some of a call, an azimuth and a distance.

**Privacy, and who changes a deed (11, 12)**
- Proved: every statement on searches gets its rows from the library's rule for the caller's own. Someone who isn't an admin gets deeds to change only from the rule for those that they entered, and a typed call is saved only among the courses of the deeds that its caller may change.
- Only tested: that those rules pick the right rows, that sign-in finds the right person and whether they're an admin, and that another abstractor, an admin or a stranger gets the same replies whether or not a search was saved. Timing isn't compared, and the server's log shows who saved a search and when.

**Keys (13)**
- Proved: of the routes that are opened to keys, only saving and removing a search write. None of them can change a deed or make a key.
- Only tested: that the library turns a key away from the other routes, and that a key stops working.

**Order and pages (6, 7)**
- Proved: the query's sort is the one that was asked for, and then book, page, entry and course, ascending. A page has just the courses that the query returned, in its order, and a sheet reads that same query.
- Only tested: how books compare, and that the database's order, pages and sheets agree with test/model.py.

**Admins (14, 15)**
- Proved: only one route disables anyone, and it never disables the id of the admin who calls it.
- Only tested: that an admin can disable and enable everyone else and that nobody else can, that a disabled person's sessions, keys and logins are refused, and that admins who disable one another at once never all succeed. That last relies on the library's check of the caller in each change.
