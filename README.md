# Deed call search

This is an HTTP service for an office of title abstractors, who trace property lines through recorded deeds. It stores each deed's lines in Postgres, searches them by direction and length, finds the neighboring deeds that describe the same line, and downloads the results as a CSV sheet for the title file. Everyone in the office shares the deeds, and each abstractor's searches are private.

A deed is recorded at a book and page, and its **description** walks around a piece of land one line at a time. Each of those lines is a **course**. A course's **call**, such as `N 2 E 5 chains`, gives its direction, or **bearing**, and then its distance. The service turns the bearing into an **azimuth**, which is the angle clockwise from north. A course in another deed that runs along the same line is an **adjoiner**. It's often **reversed**, or written from the other end, as in `S 2 W 330 feet`.

## An example
Build the service, and start it on a new development database:

    stet build
    ADMIN_NAME=admin ADMIN_PASSWORD='metes and bounds' kit/bin/with-database tmp/main

In another shell, log in. This defines `api`, which sends a request with your session's token.

```sh
URL=http://127.0.0.1:8080
TOKEN=$(curl -s $URL/login --json '{"name": "admin", "password": "metes and bounds"}' |
  sed 's/.*"token":"\([^"]*\)".*/\1/')
api() { curl -s -w '\n' -H "Authorization: Bearer $TOKEN" "$@"; }
```

The replies below have line breaks added, and `…` in place of a random id. Azimuths are in arcseconds, so 2° is 7200, and distances are in hundredths of a foot.

**Paste a deed.** The service reads the first course. It won't guess at a curve, so it keeps the second one **unread**, with no call.

```sh
api $URL/deeds --json '{"book": "112", "page": 40, "description":
  "Beginning at a stone; thence along the road N 2 E 5 chains to a pin; thence with a curve, chord N 4 W 310 feet."}'
```
```json
{"id":1,"book":"112","page":40,"entered_by":"…","opening":"Beginning at a stone; ","courses":[
  {"number":1,"call":"N 2 E 5 chains","azimuth":7200,"distance":33000,
    "wording":"thence along the road N 2 E 5 chains to a pin; ","is_typed":false},
  {"number":2,"call":null,"azimuth":null,"distance":null,
    "wording":"thence with a curve, chord N 4 W 310 feet.","is_typed":false}]}
```

**Type a call for the unread course,** so that searches can find it.

```sh
api -X PUT $URL/deeds/1/courses/2 --json '{"call": "N 4 W 310 feet"}'
```
```json
{"id":1,"book":"112","page":40,"entered_by":"…","opening":"Beginning at a stone; ","courses":[
  {"number":1,"call":"N 2 E 5 chains","azimuth":7200,"distance":33000,
    "wording":"thence along the road N 2 E 5 chains to a pin; ","is_typed":false},
  {"number":2,"call":"N 4 W 310 feet","azimuth":1281600,"distance":31000,
    "wording":"thence with a curve, chord N 4 W 310 feet.","is_typed":true}]}
```

**Search** for every course that's within 5° of north and runs 300 to 330 feet. The first command saves the search and keeps its id, and the second runs it. It finds a course on each side of north.

```sh
SEARCH=$(api $URL/searches --json '{"name": "North lines", "bearing": {"from": "355°", "to": "5°"},
  "distance": {"min": "300 feet", "max": "330 feet"}}' | sed 's/.*"id":\([0-9]*\).*/\1/')
api $URL/searches/$SEARCH/courses
```
```json
{"items":[
  {"deed_id":1,"book":"112","page":40,"number":1,"call":"N 2 E 5 chains",
    "azimuth":7200,"distance":33000,"is_reversed":false},
  {"deed_id":1,"book":"112","page":40,"number":2,"call":"N 4 W 310 feet",
    "azimuth":1281600,"distance":31000,"is_reversed":false}]}
```

**Find an adjoiner.** Enter the neighbor's deed, this time by its calls, and ask which other deeds have the first deed's first course. The neighbor's has it from the other end, and in feet.

```sh
api $URL/deeds --json '{"book": "98", "page": 7, "calls": ["S 2 W 330 feet"]}'
api $URL/deeds/1/courses/1/adjoiners
```
```json
{"id":2,"book":"98","page":7,"entered_by":"…","courses":[
  {"number":1,"call":"S 2 W 330 feet","azimuth":655200,"distance":33000}]}
{"items":[
  {"deed_id":2,"book":"98","page":7,"number":1,"call":"S 2 W 330 feet",
    "azimuth":655200,"distance":33000,"is_reversed":true}]}
```

The rest of this page is for reference, and NOTES.md has the finer rules.

## Running it
`stet release` builds the service in out/. It needs Postgres 14 or later, and these settings:

| Setting | |
|-|-|
| `DATABASE_URL` | The database, whose tables it creates. No other program may write to them |
| `ADMIN_NAME`, `ADMIN_PASSWORD` | The first admin, who's added once. Starting with a new name adds another |
| `HOST`, `PORT` | Where it listens, which is 127.0.0.1:8080 by default |
| `HOSTS` | The host names that it answers to, once it's deployed |
| `STET_BEHIND_PROXY` | `https` or `http` behind a proxy, or else every caller counts as the proxy when password guesses are limited |

### Upgrading
Stored deeds and searches are never read again. So they stay as they were read when they were entered, even if today's rules would refuse them or read them another way.

Once a deed has been pasted, don't go back to a build from before pasting, since that can't show an unread course.

### Handing over to a new admin
1. Restart the service with the new admin's name and a password in `ADMIN_NAME` and `ADMIN_PASSWORD`. The name has to be a new one, since an abstractor who already has it isn't made an admin.
2. The new admin logs in, and changes that password by `POST /password` if anyone else has seen it.
3. They find the old admin's `id` in `GET /abstractors`, and send `POST /abstractors/:id/disable`.

Disabling an admin or an abstractor ends their sessions and keys at once, and they can't log in. Their deeds and searches are kept. Once another admin enables them, they log in with the role that they had, and their old sessions and keys stay ended. Starting with their name in `ADMIN_NAME` doesn't enable them.

An admin who tries to disable or enable themselves gets 403. If two disable each other at the same moment, one succeeds and the other gets 401, which can take a second.

## Routes
Send a bearer token with each request. A person gets a session's token by logging in. A script uses a key, which an abstractor makes for it by `POST /keys`.

| Route | Takes | Who |
|-|-|-|
| `POST /login` | `name`, `password` | Anyone |
| `GET /healthz` | | Anyone |
| `POST /logout` | | Session |
| `POST /password` | `old_password`, `new_password` | Session |
| `POST /abstractors`, `GET /abstractors` | `name`, `password` to add one | Admin |
| `POST /abstractors/:id/disable`, `…/enable` | | Admin, for any abstractor or other admin |
| `POST /keys`, `GET /keys`, `DELETE /keys/:id` | `label`, `password` to make one | Session |
| `POST /deeds` | `book`, `page`, and either `calls` or `description` | Session |
| `PUT /deeds/:id/courses/:number` | `call` | Whoever entered the deed, or an admin |
| `DELETE /deeds/:id` | | Whoever entered it, or an admin |
| `GET /deeds`, `GET /deeds/:id` | `?book=&page=&unread=true` for the list | Session or key |
| `POST /searches` | `name`, and any of `bearing`, `distance` and `direction` | Session or key |
| `GET /searches`, `GET /searches/:id`, `DELETE /searches/:id` | | Its owner's session or key |
| `GET /searches/:id/courses`, `…/courses.csv` | `?sort=` | Its owner's session or key |
| `GET /deeds/:id/courses/:number/adjoiners`, `…/adjoiners.csv` | `?bearing_within=&distance_within=&sort=` | Session or key |

- **Lists** take a `limit`, and the last page's `next` as `after`. The list of abstractors isn't paged.
- **An error** is JSON with an `error`, and the `field` if one is at fault, such as `calls[3]`, `sort` or `new_password`. A failed login doesn't say whether the name or the password was wrong.
- **To retry a deed or a search safely,** send the same `idempotency-key` header again, within a day.

## Writing a call
A call is a bearing and a distance, and may begin with "thence". A bearing is like `N 45°30'15" E`, `N 45-30-15 E`, `South 2 degrees West` or `due north`. A distance is in chains, links, rods (or poles or perches) and feet, as in `1,320.50 ft` or `4 chains 10 links`.

The rules below go for `calls`, typed calls, the ends of a search's ranges and the tolerances for adjoiners. A text that breaks one is refused with 400. In a pasted description, it leaves its course unread instead.

- **Nothing is rounded,** so a distance that isn't a whole number of hundredths of a foot is refused, such as `12.25 poles`, `12¼ poles` or `10⅓ feet`.
- **A fraction** may follow a whole number before any unit of distance, or an angle's degrees if no minutes or seconds follow, as in `N 12½° E 40 1/2 poles`. It's ½, ¼, ¾, ⅓ or ⅔, directly after the number or with only white space between them. It may also be one of those five in figures, with only white space or only a hyphen between them, as in `120-1/4 feet`. Any other fraction is refused, and so is one that follows a decimal or has no whole number before it, so half a chain is `0½ chain`. A `call` keeps its fraction as written.
- **In a distance of several parts,** each later part has to be shorter than one of the unit just before it, as 10 links is shorter than a chain. So `20 rods, 330 feet`, which gives one length twice, is refused, and so is `2 chains 100 links`. A length of under one unit that's given twice, as in `0.5 chains, 33 feet`, is added up.
- **A comma with a digit directly after it** is refused, unless it directly follows a letter, as in `E,5 chains`, or marks thousands, as in `1,320`. A degree sign isn't a letter. So `E ,5 chains` and `45°,5` are refused.

## Searches and adjoiners
- **A search's bearings** run clockwise from `from` to `to`, and each is an azimuth such as `355°30'` or a quadrant bearing such as `N 4°30' W`. So `N 10 W` to `N 20 W` goes most of the way around the compass. Its `direction` is `as_written`, which is the default, `reversed` or `either`. A result `is_reversed` if it matched from its other end.
- **Adjoiners** match from either end, and never include the course's own deed. They match exactly, unless you give tolerances, as in `?bearing_within=0-30&distance_within=1ft`.
- **A sheet** has all of the results at once. Add `.csv` to their path to download it.
- **`sort`** lists any of `book`, `page`, `deed_id`, `number`, `call`, `azimuth` and `distance`, with a minus sign for descending. Results follow those fields, and a minus sign turns only the one that it's on. Results that tie on all of them, or that have no `sort`, are in ascending order of book, page, entry (`deed_id`) and course (`number`). So `sort=-book,-page` lists the latest recording first, with each deed's courses first to last.
- **There's no limit on one caller's searches,** so a script that runs many at once can slow the office down.

## Pasting a description
In place of `calls`, `POST /deeds` takes a `description` of up to 200,000 characters, as it's recorded. The service cuts it into an opening, which says where to begin, and a wording for each course. It then looks for a call in each wording.

### The limits of pasting
**The rules go by form alone, so proofread the reply.** A course that was misread isn't listed as unread, but you can type over it. Each of these is misread:

| Wording | Read as |
|-|-|
| `thence N 45 E 100 feet to a pin, and on twenty feet` | 100 feet |
| `thence N 45 E along the road l,320 feet`, where a scan has the letter l for a 1 | 320 feet |
| `thence at right angles to the line N 45 E 100 feet` | N 45 E |
| `thence Westerly along County Road N 50 E 330 feet` | N 50 E |

**A course with no "thence" needs one added** before you paste. Otherwise it's taken as part of the course before it, or it may stay in the opening with no warning, as in `Beginning at an oak, North 40 poles` or `running North forty poles`. A course that was left in the opening has no number to type over, so remove that deed and paste it again.

**Not every course is a boundary.** A line that only leads to the point of beginning is stored like any other, so it can give false adjoiners. An opening such as `Beginning at a stone, from which an oak bears N 10 W` becomes an unread course, and only a typed call takes its deed off the unread list.

### Courses
Each whole word "thence", in any case, begins a course, whose `wording` runs to the next one or the end. What comes before the first is the deed's `opening`. If that has a bearing with an angle, or has a number and a unit anywhere after the word "running" or "runs", it's course 1 instead, unread, and `opening` is empty. A description with no "thence", or with over 2,000 courses, gets 400.

A pasted deed shows its `opening`, and each course's `wording` and `is_typed`. A deed that was entered by `calls` doesn't have those.

### Reading
A course is read if it has a bearing and then a distance, each spelled as in a call, and all of these hold:
- The bearing directly follows "thence", or it has an angle and follows white space. If a compass point directly follows "thence" or "thence due", the bearing begins there, so `thence West along County Road N 50 E 330 feet` is unread. "Westerly" and "Northwest" aren't points.
- Between the two is nothing, "for", "a distance of" or "for a distance of". After a bearing with an angle there may instead be text that begins with "along" or "with", if it ends with "distance of" or has no digit and no word for a unit. After such text, the distance doesn't touch a letter before it, as in a scan's `l20 feet`, and the word before it isn't "and", as in `one mile and 200 feet`.
- After the distance the wording ends, or ends with just "and", or goes on with "to", "along", "with" or "more or less".
- The rest has no other bearing with an angle, no number directly followed by a unit, and none of the words curve, curving, arc, radius and chord.

Case, white space, commas, periods and semicolons around these words don't matter, except that what could be a decimal point can't come just before the distance, as in `of ,5 chains` or `of . 5 chains`. A period or a comma that directly follows a letter of any alphabet isn't one, so `José. 100 feet` and `José,100 feet` are read.

**A bearing with an angle,** here and in the opening, is north or south, a number, and then east or west. After the number there may be only numbers, marks, single letters, "and", and words that begin with "deg", "min" or "sec". So it counts even if a call would refuse it, like `N 95 E`, `N 121/2 E` or `N 45d 30m E`, though it's then never read. One with any other word, like `N forty E` or `N 45 dgs. E`, is overlooked. A fraction below 1 by itself, as in "the N 1/2 E 1/2", names part of a section and isn't an angle.

In a pasted course, `rd` directly after a digit, as in `3rd`, isn't a unit or a word for one. Everywhere else it's rods, so `N 45 E 3rd` in `calls` is 3 rods.

The course's `call` is its bearing, a space and its distance, as written, without the punctuation around them, and with each run of white space as one space. Searches, adjoiners and sheets treat it like any other.

### Unread courses
Every other course is unread, as is one whose `call` would be refused in `calls`. The deed is still stored. An unread course keeps its number and wording, and has null for `call`, `azimuth` and `distance`. It's in no results or sheets, and asking for its adjoiners gets 409, with the code `unread`. `GET /deeds?unread=true` lists the deeds that have one.

### Typing a call
`PUT /deeds/:id/courses/:number` takes a `call` for any course of a pasted deed, such as an unread curve's chord or a line that was misread, and replies with the deed. The call is read like one of `calls`, or gets 400. The course keeps its wording, has `is_typed` true, and is then found only by what was typed. Another `PUT` corrects it. A course that was entered by `calls` gets 409, with the code `already_read`, and a missing one gets 404. Another abstractor gets 403, and a key gets 401.

## What's proved, and what's tested
What's proved holds for every input, and `stet prove` checks it. What's only tested has been tried on examples and generated inputs, by `stet test --scripts`. A proof sees which functions are called, and with what. It doesn't see what a SQL statement does, and it trusts Stet's libraries.

The numbers in the headings are those of the rules in NOTES.md.

### Reading calls (1, 2, 3)
These are proved:
- A call, a range's end or a tolerance is accepted just if it fits the grammar in src/spelling.stet and src/grammar.stet, and is then read as what that says it means. That includes the limit on a distance's later parts. No text has two meanings, and none makes a reader panic.
- Each quadrant's angle becomes the azimuth that SPEC.md gives, below 1,296,000, and due north is 0 on either side. Chains, rods, feet and links add up exactly, and nothing is rounded.
- Once a text has been split into a number and one of the five fractions, a fraction of a degree is the same as its minutes, so 12½° is 12°30'. A distance such as 40½ poles is exactly that long, or is refused.
- Once a distance has been split into just a number, a unit, a number and a unit, it's refused if each half alone would be read as the same length, and the first number is at least 1.
- No digit or letter is dropped when a call, a range's end or a tolerance is split into words. One that has a broken decimal, such as `45. 30`, is refused.
- One that has a comma directly before a digit, as in `E ,5 chains`, is refused too. The exceptions are a comma directly after a letter from A to Z, and a comma with a digit before it and just three after it, as in `1,320`.

It's only tested that the grammar has the spellings that deeds use, and which reason and `field` a refusal gives. It's also only tested that `12½`, `12 1/2` and `12-1/2` are all accepted as the same number, and that searches and adjoiners find such a line like any other. At run time, the database refuses an azimuth that's out of range, or a negative distance.

### Searches and adjoiners (4, 5)
These are proved:
- A search is saved only after its texts have been read as the ranges that they mean. The filter that's made from a saved search passes just the courses in its row's ranges, across north too, in the direction that's asked for.
- The filter for adjoiners passes just the courses of other deeds that are within the tolerances of the line, from either end. A bearing with both of its letters swapped has the opposite azimuth.
- That filter is the one that a page's or a sheet's query is built from. On a page and in a sheet's row, a course that passes it is marked as reversed just if it only matched from its other end, or the search is only for reversed calls.

The SQL that puts those ranges in a search's row, and that fetches a search or a line, is only tested. So is whether the database's answers agree with the filter, and the rest of a sheet. test/model.py compares them with a plain model. Which books a sheet marks with an apostrophe is tested against a list, and not in a spreadsheet.

### Order and pages (6, 7)
It's proved that the query's sort is the one that was asked for, and then book, page, entry and course, ascending. It's also proved that a page has just the courses that the query returned, in its order, and that a sheet reads that same query.

It's only tested how books compare, and that the database's order, pages and sheets agree with test/model.py.

### Whole deeds (8)
These are proved:
- Nothing of a deed is written until all of its calls, or its description, have been read.
- Entering a deed by calls succeeds only after an insert of one course for each call, in order, with what that call means. The only other route that writes courses is the one for typing a call.

It's only tested that a deed and its courses are committed together and once, and removed together, despite crashes and lost replies. Nothing stops another program from changing the tables.

### Pasted deeds and typed calls (9, 10)
These are proved:
- The opening that's cut from a description and the wordings of the courses that are inserted, joined in order, are exactly the text that was pasted. Typing a call saves the course that was fetched with the same number and wording.
- Each course that's inserted or saved has the azimuth and distance that its `call` means, or else has none of the three.
- A typed call is read like one of `calls`, replaces any call that the course had, and is only saved on a course that has a pasted wording.

No proof says that the right words were picked out as a course's `call`, or that every line in the description became a course. It's only tested where a description is cut, whether its opening is really course 1, which courses are read, and which of their words become the `call`. test/pasting.py compares those with a plain model of the rules above.

The SQL that stores the opening, fetches the course to type, leaves unread courses out of results and lists their deeds is only tested, and so is whether a reply shows what's stored. `stet test` rejects a statement that updates an opening or a wording. At run time, the database refuses a course that has only some of a call, an azimuth and a distance.

### Who changes a deed, and who sees a search (11, 12)
These are proved:
- Someone who isn't an admin gets deeds to change only from the library's rule for those that they entered. A typed call is saved only among the courses of the deeds that its caller may change.
- Every statement on searches gets its rows from the library's rule for the caller's own.

It's only tested that those rules pick the right rows, and that sign-in finds the right person and whether they're an admin. It's also only tested that another abstractor, an admin or a stranger gets the same replies whether or not a search was saved. Timing isn't compared, and the server's log shows who saved a search and when.

### Keys (13)
It's proved that, of the routes that are opened to keys, only saving and removing a search write. None of those routes can change a deed or make a key.

It's only tested that the library turns a key away from the other routes, and that a key stops working.

### Admins (14, 15)
It's proved that only one route disables anyone, and that it never disables the id of the admin who calls it.

It's only tested that an admin can disable and enable everyone else and that nobody else can, and that a disabled person's sessions, keys and logins are refused. It's also only tested that admins who disable one another at once never all succeed, which relies on the library's check of the caller in each change.
