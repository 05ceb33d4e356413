#!/usr/bin/env python3
"""Checks a city of a million homes with the built program, and finds the faults planted in it."""
import os
import subprocess
import time

STREETS = 10_000
HOMES = 100  # on each street, in five blocks of 20


def name(street):
    return f"Tree{street:05} Street"


with open("town.txt", "w") as town:
    town.write("collect trash weekly\ncollect recycling every other week\n")
    town.write("truck Big: 26 t\ntruck Mini: 7 t\n")
    for street in range(STREETS):
        town.write(f"street {name(street)}\n")
        town.writelines(f"Cross{block} Avenue at {20 * block + 1}\n" for block in range(6))
        if street % 100 == 2:
            town.write("limit 10 t from Cross4 to Cross5\n")
        if street % 10 == 4:
            town.write("Limit 10 t from 1010 to 1050\n")

with open("addresses.csv", "w") as addresses:
    addresses.write("number,street\n")
    for number in range(1, HOMES + 1):
        addresses.writelines(f"{number},{name(street)}\n" for street in range(STREETS))

with open("routes.txt", "w") as routes:
    routes.write("Gray: trash, Monday, truck Big\n")
    for street in range(STREETS):
        resumes = {0: 3, 1: 1}.get(street % 100, 2)  # Some streets have a gap, and some an overlap.
        routes.write(f"{name(street)} from Cross0 to Cross2\n")
        routes.write(f"odd numbers on {name(street)} from Cross{resumes} to Cross5\n")
        routes.write(f"even numbers on {name(street)} from Cross2 to Cross5\n")
    routes.write("Green: recycling, Friday, truck Mini, week B\n")
    for street in range(STREETS):
        routes.write(name(street).replace("Tree", "Tre" if street % 100 == 3 else "Tree") + "\n")


def run(command):
    started = time.monotonic()
    arguments = [os.environ["PROGRAM"], *command.split(), "town.txt", "addresses.csv", "routes.txt"]
    result = subprocess.run(arguments, capture_output=True, text=True)
    print(f"{command}: {time.monotonic() - started:.1f} s")
    return result


check = run("check")
assert check.returncode == 1, check.stderr
assert check.stdout.splitlines()[-4:] == [
    "Checked trash and recycling for 1,000,000 homes over a 2-week cycle.",
    "Homes skipped: 11,000. Served twice: 1,000. Sent an unsuitable truck: 2,000.",
    "Route lines not placed: 100.",
    "Limits that cover no home: 1,000.",
], check.stdout[-300:]
assert f"  {name(4)} (town file, line 41): Limit 10 t from 1010 to 1050\n" in check.stdout

# The misspelled lines and the limits affect both sides, and the gaps and overlaps only the odd one.
paired = run("check --paired")
assert paired.returncode == 1, paired.stderr
assert paired.stdout.splitlines()[-4:] == check.stdout.splitlines()[-4:]
assert paired.stdout.count("  both sides 1-100 (100 homes): SKIPPED, recycling") == 100
assert paired.stdout.count("  both sides ") == 100  # Each side's truck is sent by its own line.

visits = run("visits")
assert visits.returncode == 0, visits.stderr
assert visits.stdout.count("  even 2-100 (50 homes)\n") == STREETS

# Now each street has flats at 2-10 that are owed three visits a week, and a home with no recycling.
with open("town.txt") as town:
    streets = town.read()
with open("town.txt", "w") as town:
    owed = "owed trash 3 times a week on the even side from 2 to 10\n"
    owed += "owed no recycling at 99\nowed no trash at 999\n"
    town.write(streets.replace("Cross5 Avenue at 101\n", f"Cross5 Avenue at 101\n{owed}"))

with open("routes.txt", "a") as routes:
    routes.write("Flats: trash, Wednesday and Friday, truck Mini\n")
    for street in range(STREETS):
        slip = "4, " if street % 50 == 5 else ""
        routes.write(f"even numbers on {name(street)} from 2 to 14 except {slip}12 and 14\n")

# Number 4 is now skipped on 200 streets, and 99 no longer is on the 100 that are misspelled.
check = run("check")
assert check.returncode == 1, check.stderr
assert check.stdout.splitlines()[-5:] == [
    "Homes skipped: 11,100. Served twice: 1,000. Sent an unsuitable truck: 2,000.",
    "Homes served but not owed: 9,900.",
    "Route lines not placed: 100.",
    "Limits that cover no home: 1,000.",
    "Owed lines that apply to no home: 10,000.",
], check.stdout[-300:]
assert check.stdout.count("leaves these homes out") == 200
