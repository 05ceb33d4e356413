#!/usr/bin/env python3
"""Checks a city of a million homes with the built program, and finds the faults planted in it."""
import os
import subprocess
import time

STREETS = 10_000
HOMES = 100  # on each street, in five blocks of 20


def name(street):
    return f"Tree{street:05} Street"


with open("town.txt", "w") as town:
    town.write("collect trash weekly\ncollect recycling every other week\n")
    town.write("truck Big: 26 t\ntruck Mini: 7 t\n")
    for street in range(STREETS):
        town.write(f"street {name(street)}\n")
        town.writelines(f"Cross{block} Avenue at {20 * block + 1}\n" for block in range(6))
        if street % 100 == 2:
            town.write("limit 10 t from Cross4 to Cross5\n")
        if street % 10 == 4:
            town.write("Limit 10 t from 1010 to 1050\n")

with open("addresses.csv", "w") as addresses:
    addresses.write("number,street\n")
    for number in range(1, HOMES + 1):
        addresses.writelines(f"{number},{name(street)}\n" for street in range(STREETS))

with open("routes.txt", "w") as routes:
    routes.write("Gray: trash, Monday, truck Big\n")
    for street in range(STREETS):
        resumes = {0: 3, 1: 1}.get(street % 100, 2)  # Some streets have a gap, and some an overlap.
        routes.write(f"{name(street)} from Cross0 to Cross2\n")
        routes.write(f"odd numbers on {name(street)} from Cross{resumes} to Cross5\n")
        routes.write(f"even numbers on {name(street)} from Cross2 to Cross5\n")
    routes.write("Green: recycling, Friday, truck Mini, week B\n")
    for street in range(STREETS):
        routes.write(name(street).replace("Tree", "Tre" if street % 100 == 3 else "Tree") + "\n")


def run(command):
    started = time.monotonic()
    arguments = [os.environ["PROGRAM"], command, "town.txt", "addresses.csv", "routes.txt"]
    result = subprocess.run(arguments, capture_output=True, text=True)
    print(f"{command}: {time.monotonic() - started:.1f} s")
    return result


check = run("check")
assert check.returncode == 1, check.stderr
assert check.stdout.splitlines()[-4:] == [
    "Checked trash and recycling for 1,000,000 homes over a 2-week cycle.",
    "Homes skipped: 11,000. Served twice: 1,000. Sent an unsuitable truck: 2,000.",
    "Route lines not placed: 100.",
    "Limits that cover no home: 1,000.",
], check.stdout[-300:]
assert f"  {name(4)} (town file, line 41): Limit 10 t from 1010 to 1050\n" in check.stdout

visits = run("visits")
assert visits.returncode == 0, visits.stderr
assert visits.stdout.count("  even 2-100 (50 homes)\n") == STREETS
