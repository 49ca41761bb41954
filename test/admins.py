#!/usr/bin/env python3
# Has two admins of the built server disable each other at the same moment.
from concurrent.futures import ThreadPoolExecutor
from threading import Barrier

from service import call, running, send

ADMINS = [{"name": name, "password": "metes and bounds"} for name in ["first", "second"]]
ROUNDS = 10  # Most are a deadlock, which Postgres takes a second to break.
both_ready = Barrier(2)


def disable(admin, other):
    both_ready.wait()
    response, _ = send(admin["token"], "POST", f"/abstractors/{other['id']}/disable")
    return response.status


with running(ADMINS[0]):
    pass  # Starting is what adds an admin.

with running(ADMINS[1]), ThreadPoolExecutor(2) as pool:
    for _ in range(ROUNDS):
        logins = [call(None, "POST", "/login", admin) for admin in ADMINS]
        statuses = list(pool.map(disable, logins, reversed(logins)))
        assert sorted(statuses) == [204, 401], statuses

        winner, loser = logins if statuses[0] == 204 else reversed(logins)
        listed = call(winner["token"], "GET", "/abstractors")["items"]
        assert [item["id"] for item in listed if item["disabled"]] == [loser["id"]], listed
        call(winner["token"], "POST", f"/abstractors/{loser['id']}/enable", status=204)
        call(loser["token"], "GET", "/deeds", status=401)
