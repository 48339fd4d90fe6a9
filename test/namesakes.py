#!/usr/bin/env python3
"""Tests that $PROGRAM decides namesakes about as fast as people whose names all differ.

A career is a list of records, and a record is (kind, first day, last day or None).
"""
import os
import subprocess
import sys
from datetime import date, timedelta


def notices(careers, name_of):
    """Each notice arrives on its record's first day."""
    def cell(day):
        return "" if day is None else date(2018, 1, 1) + timedelta(day)

    rows = ["received,written,person,record,kind,first,last,name"]
    for person, career in enumerate(careers):
        name = name_of(person)
        for record, (kind, first, last) in enumerate(career):
            day = cell(first)
            rows.append(f"{day},{day},p{person},R{record},{kind},{day},{cell(last)},{name}")
    return "\n".join(rows).encode()


def own_name(person):
    return "".join(chr(ord("a") + int(digit)) for digit in str(person))


def seconds_to_decide(file, options):
    """This is processor time, so other tests that are running make little difference."""
    before = os.times().children_user
    command = [os.environ["PROGRAM"], "decide", "-", *options.split()]
    subprocess.run(command, input=file, stdout=subprocess.DEVNULL, check=True)
    return os.times().children_user - before


def expect_fast(title, careers, options=""):
    apart = seconds_to_decide(notices(careers, own_name), options)
    together = seconds_to_decide(notices(careers, lambda _: "李明"), options)
    if together > 3 * apart + 1:
        sys.exit(f"{title} {options}: {together:.1f} s for namesakes, against {apart:.1f} s")


def shifts(days):
    return [("engagement", day, day) for day in days]


def joiners(count, day):
    return count * [[("engagement", day, None)]]


casuals = 100 * [shifts(range(0, 3000, 3))]
expect_fast("casuals", casuals + joiners(2000, 3000), "--retention-days 0")
