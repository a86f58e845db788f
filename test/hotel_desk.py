#!/usr/bin/env python3
"""Plays eight hotels, which know only their letters, while a group keeps changing.

After each run it applies the letters in order, and checks the result against the program's current
list and against SPEC.md's rules. To try another size, pass the number of bookings and of runs.
"""
import collections
import csv
import datetime
import os
import pathlib
import random
import re
import subprocess
import sys
import tempfile

START = datetime.date(2027, 4, 1)
HOTELS = [f"hotel{number}" for number in range(8)]
NIGHTS = 2 * len(HOTELS)
COLUMNS = "id name sex type family own_adult sharing roommate arrives departs".split()
PLACE = r"Room (\d+), in (\S+), out ([\d-]+)"


def day(offset):
    return START + datetime.timedelta(days=offset)


def dates(first, end):
    return [first + datetime.timedelta(days=n) for n in range((end - first).days)]


def run(tour, *arguments):
    command = [os.environ["PROGRAM"], tour, *arguments]
    return subprocess.run(command, check=True, stdout=subprocess.PIPE, encoding="utf-8").stdout


def write_hotels(tour):
    rows = ["id,name,reference,check_in,check_out,beds,price,free_until,late_fee"]
    for n, hotel in enumerate(HOTELS):
        stay = f"{day(2 * n)},{day(2 * n + 2)}"
        rows.append(f"{hotel},酒店{n},G1,{stay},{2 + n % 2},400,{day(3 * n - 28)},{[100, 100, 50][n % 3]}")
    (tour / "hotels.csv").write_text("\n".join(rows), encoding="utf-8")


def write_travelers(tour, travelers):
    with open(tour / "travelers.csv", "w", encoding="utf-8", newline="") as file:
        writer = csv.DictWriter(file, COLUMNS)
        writer.writeheader()
        writer.writerows(travelers)


def draw_booking(rng, number):
    """One to three adults who travel together, each of whom may bring a child."""
    trip = {
        "family": f"B{number}",
        "arrives": day(rng.choice([0, 0, 0, 1, 5])),
        "departs": day(NIGHTS - rng.choice([0, 0, 0, 1, 4])),
    }
    travelers = []
    for member in range(rng.choice([1, 1, 1, 2, 3])):
        adult = f"T{number}x{member}"
        sharing = rng.choice(["anyone", "anyone", "anyone", "known", "single"])
        roommate = f"T{number ^ 1}x0" if sharing != "single" and rng.random() < 0.3 else ""
        travelers.append(dict(trip, id=adult, type="adult", sharing=sharing, roommate=roommate))
        if rng.random() < 0.15:
            travelers.append(dict(trip, id=adult + "c", type="child", own_adult=adult))
    return [dict(each, name="旅客" + each["id"], sex=rng.choice("MF")) for each in travelers]


def places(room, check_in, check_out):
    nights = dates(datetime.date.fromisoformat(check_in), datetime.date.fromisoformat(check_out))
    return [(night, room) for night in nights]


def read_list(text):
    lines = re.findall(rf"^{PLACE}: (.*)$", text, re.M)
    return {place: guests for *where, guests in lines for place in places(*where)}


def apply_amendment(rooms, text):
    pattern = rf"^(ADD|CHANGE|CANCEL) {PLACE}\n(?:  was: (.*)\n)?(?:  now: (.*)\n)?"
    entries = re.findall(pattern, text, re.M)
    assert entries, "an amendment changes nothing"
    for action, *where, was, now in entries:
        assert was != now and (action == "ADD") == (not was) and (action == "CANCEL") == (not now)
        for place in places(*where):
            assert rooms.pop(place, "") == was, place
            if now:
                rooms[place] = now


def list_from_letters(tour, hotel):
    rooms = read_list((tour / f"letters/{hotel}-00-list.txt").read_text(encoding="utf-8"))
    for number in range(1, len(list(tour.glob(f"letters/{hotel}-*")))):
        letter = tour / f"letters/{hotel}-{number:02}-amendment.txt"
        apply_amendment(rooms, letter.read_text(encoding="utf-8"))
    return rooms


def agreed(one, other):
    if one["type"] == "child":
        return False
    return one["roommate"] == other["id"] or (one["sharing"] == "anyone" and one["sex"] == other["sex"])


def check_rules(lists, travelers):
    by_id = {each["id"]: each for each in travelers}
    beds = collections.Counter()
    for n, rooms in enumerate(lists):
        for (night, _), guests in rooms.items():
            ids = re.findall(r"\((\w+),", guests)
            assert day(2 * n) <= night < day(2 * n + 2) and len(ids) <= 2 + n % 2
            room = [by_id[id] for id in ids]
            for one in room:
                beds[one["id"], night] += 1
                assert one["type"] == "adult" or one["own_adult"] in ids, guests
                assert all(one["family"] == other["family"] or agreed(one, other) for other in room), guests
    needed = [(each["id"], night) for each in travelers for night in dates(each["arrives"], each["departs"])]
    assert beds == collections.Counter(needed)


def play(booking_count, run_count):
    rng = random.Random(booking_count)
    bookings = [draw_booking(rng, number) for number in range(booking_count)]
    with tempfile.TemporaryDirectory(dir=".") as folder:
        tour = pathlib.Path(folder)
        write_hotels(tour)
        for number in range(run_count):
            travelers = [each for booking in bookings for each in booking]
            write_travelers(tour, travelers)
            run(tour, "amend", "--today", str(day(30 * number // run_count - 30)))
            lists = [list_from_letters(tour, hotel) for hotel in HOTELS]
            assert lists == [read_list(run(tour, "list", hotel)) for hotel in HOTELS]
            check_rules(lists, travelers)
            for changed in rng.sample(range(booking_count), 1 + booking_count // 10):
                bookings[changed] = draw_booking(rng, changed) if rng.random() < 0.5 else []
        assert "amendment" in run(tour, "status")


if len(sys.argv) == 3:
    play(int(sys.argv[1]), int(sys.argv[2]))
else:
    play(25, 30)
    play(600, 3)
