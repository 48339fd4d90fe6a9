#!/usr/bin/env python3
"""Tests that $PROGRAM decides namesakes about as fast as people whose names all differ.

A career is a list of records, and a record is (kind, first day, last day or None).
"""
import os
import subprocess
import sys
from datetime import date, timedelta
from functools import cache
from random import Random


@cache
def cell(day):
    return "" if day is None else str(date(2018, 1, 1) + timedelta(day))


def notices(careers, name_of):
    """Each notice arrives on its record's first day."""
    rows = ["received,written,person,record,kind,first,last,name"]
    for person, career in enumerate(careers):
        name = name_of(person)
        for record, (kind, first, last) in enumerate(career):
            day = cell(first)
            rows.append(f"{day},{day},p{person},R{record},{kind},{day},{cell(last)},{name}")
    return "\n".join(rows).encode()


def own_name(person):
    return "".join(chr(ord("a") + int(digit)) for digit in str(person))


def seconds_to_decide(file, options):
    """This is processor time, so other tests that are running make little difference."""
    before = os.times().children_user
    command = [os.environ["PROGRAM"], "decide", "-", *options.split()]
    subprocess.run(command, input=file, stdout=subprocess.DEVNULL, check=True)
    return os.times().children_user - before


def expect_fast(title, careers, options=""):
    apart = seconds_to_decide(notices(careers, own_name), options)
    together = seconds_to_decide(notices(careers, lambda _: "李明"), options)
    if together > 3 * apart + 1:
        sys.exit(f"{title} {options}: {together:.1f} s for namesakes, against {apart:.1f} s")


def shifts(days):
    return [("engagement", day, day) for day in days]


def joiners(count, day):
    return count * [[("engagement", day, None)]]


casuals = 100 * [shifts(range(0, 3000, 3))]
expect_fast("casuals", casuals + joiners(2000, 3000), "--retention-days 0")

# Teams take turns, so a name's past has few owners or many, who came back or didn't.
rotas = [(1, 10, 1000), (2, 4, 1000), (100, 2, 100), (10000, 1, 2), (30000, 1, 1)]
for teams, size, turns in rotas:
    for waiting_days, has_hold in [(0, False), (0, True), (30, True)]:
        end = 3 * teams * turns
        careers = []
        for start in range(0, 3 * teams, 3):
            holds = [("hold", start, start)] if has_hold else []
            careers += size * [shifts(range(start, end, 3 * teams)) + holds]
        expect_fast(
            f"{teams} teams of {size}, {turns} turns each, holds: {has_hold}",
            careers + joiners(2000, end),
            f"--retention-days 0 --waiting-days {waiting_days}",
        )

spring = 30000 * [[("engagement", 0, 89)]]
expect_fast("seasons", spring + joiners(30000, 243))

# Whatever reserves the names that come first, and whoever has to get past them.
leavers = 15000 * [[("engagement", 0, 89)]]
reserved = {
    "waiting": 15000 * [[("engagement", 0, 500)]],
    "held": [career + [("hold", 400, None)] for career in leavers],
    "held for a time": [career + [("hold", 400, 700 + n)] for n, career in enumerate(leavers)],
}
applicants = {
    "joiners": joiners(15000, 700),
    "a trickle of joiners": [[("engagement", 600 + n // 100, None)] for n in range(15000)],
    "earlier owners": 15000 * [[("engagement", -400, -400), ("engagement", 700, None)]],
}
for reason, owners in reserved.items():
    for who, careers in applicants.items():
        expect_fast(f"{who}, and names that are {reason}", owners + careers)

draw = Random(1)
starts = [draw.randrange(3650) for _ in range(50000)]
turnover = [[("engagement", start, start + draw.randint(120, 400))] for start in starts]
for waiting_days in [0, 180, 3650]:
    expect_fast("steady turnover", turnover, f"--waiting-days {waiting_days}")
