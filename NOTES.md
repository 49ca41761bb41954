# Notes

## Open questions
- **What of a distance that isn't a whole number of hundredths of a foot,** such as 12.25 rods or 120.505 feet? The spec asks for exact rules and gives no rounding, so the call is refused.
- **Does a book and page name just one deed?** Short deeds can share a page, so it's taken not to. A deed that's entered twice is then stored twice, and adjoins itself.
- **Does every search match reversed calls?** The spec's range "contains" only its own azimuths, so a saved search matches them only if it says so. Looking for the same line always does.
- **Who shares what?** The service is taken to serve one office and one set of deed books. Every abstractor sees every deed, and only their own searches.

## Rules that always hold
1. A call is stored with the azimuth that its bearing means, from 0 up to but not including 1,296,000, and due north is 0 on either side.
2. A distance is stored exactly. A call that can't be read exactly is refused, and never guessed at or rounded.
3. A search finds every course in its ranges and no other, even if it crosses north, and its pages and its sheet show each of them once.
4. A deed that calls my line from the other end is found.
5. A deed is stored with all of its courses, or not at all.
6. Nobody else sees my searches, and only I or an admin can remove a deed that I entered.
7. A script's key can't change a deed or make another key, and stops working when it's revoked.
