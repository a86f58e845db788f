#!/usr/bin/env python3
"""Plays eight hotels, which know only their letters, while a group and its tour keep changing.

After each run it applies the letters in order, and checks the result against the program's current
list and against SPEC.md's rules. Each hotel also works out the fee that its new letter should state.
To try another size, pass the number of bookings and of runs.
"""
import collections
import csv
import datetime
import os
import pathlib
import random
import re
import subprocess
import sys
import tempfile

START = datetime.date(2027, 4, 1)
STAYS = 8
NIGHTS = 2 * STAYS
COLUMNS = "id name sex type family own_adult sharing roommate arrives departs".split()
PLACE = r"Room (\d+), in (\S+), out ([\d-]+)"


def day(offset):
    return START + datetime.timedelta(days=offset)


def dates(first, end):
    return [first + datetime.timedelta(days=n) for n in range((end - first).days)]


def run(tour, *arguments):
    command = [os.environ["PROGRAM"], tour, *arguments]
    return subprocess.run(command, check=True, stdout=subprocess.PIPE, encoding="utf-8").stdout


def first_stays():
    return [
        {"id": f"hotel{n}", "beds": 2 + n % 2, "price": 400, "free_until": day(3 * n - 28), "late_fee": [100, 100, 50][n % 3]}
        for n in range(STAYS)
    ]


def change_stay(rng, stay):
    column, choices = rng.choice([
        ("id", [f"hotel{n}" for n in range(STAYS + 2)]),
        ("beds", [2, 3, 4]),
        ("price", [0, 333.33, 650]),
        ("free_until", dates(day(-30), day(NIGHTS))),
        ("late_fee", [0, 35, 100]),
    ])
    stay[column] = rng.choice(choices)


def change_limit(rng, stay, booking_count):
    """The overflow hotel has no limit and large rooms, so that no run is refused."""
    stay["rooms"] = rng.randrange(2 * booking_count)
    stay["overflow"] = dict(rng.choice(first_stays()), id=f"spare{rng.randrange(2)}", beds=4, price=rng.choice([300, 500]))


def write_hotels(tour, stays):
    rows = ["id,name,reference,check_in,check_out,beds,price,free_until,late_fee"]
    has_limits = any("rooms" in stay for stay in stays)
    if has_limits:
        rows[0] += ",rooms,overflow_for"
    for n, stay in enumerate(stays):
        row = "{id},酒店{id},G1,{0},{1},{beds},{price},{free_until},{late_fee}"
        nights = day(2 * n), day(2 * n + 2)
        if "overflow" in stay:
            rows.append(row.format(*nights, **stay["overflow"]) + f",,{stay['id']}")
        rows.append(row.format(*nights, **stay) + (f",{stay.get('rooms', '')}," if has_limits else ""))
    (tour / "hotels.csv").write_text("\n".join(rows), encoding="utf-8")


def write_travelers(tour, travelers):
    with open(tour / "travelers.csv", "w", encoding="utf-8", newline="") as file:
        writer = csv.DictWriter(file, COLUMNS)
        writer.writeheader()
        writer.writerows(travelers)


def draw_booking(rng, number):
    """One to three adults who travel together, each of whom may bring a child."""
    trip = {
        "family": f"B{number + 1}",
        "arrives": day(rng.choice([0, 0, 0, 1, 5])),
        "departs": day(NIGHTS - rng.choice([0, 0, 0, 1, 4])),
    }
    travelers = []
    for member in range(rng.choice([1, 1, 1, 2, 3])):
        adult = f"T{number}x{member}"
        sharing = rng.choice(["anyone", "anyone", "anyone", "known", "single"])
        roommate = f"T{number ^ 1}x0" if sharing != "single" and rng.random() < 0.3 else ""
        travelers.append(dict(trip, id=adult, type="adult", sharing=sharing, roommate=roommate))
        if rng.random() < 0.15:
            travelers.append(dict(trip, id=adult + "c", type="child", own_adult=adult))
    return [dict(each, name="旅客" + each["id"], sex=rng.choice("MF")) for each in travelers]


def places(room, check_in, check_out):
    nights = dates(datetime.date.fromisoformat(check_in), datetime.date.fromisoformat(check_out))
    return [(night, room) for night in nights]


def read_list(text):
    lines = re.findall(rf"^{PLACE}: (.*)$", text, re.M)
    return {place: guests for *where, guests in lines for place in places(*where)}


def apply_amendment(rooms, text):
    pattern = rf"^(ADD|CHANGE|CANCEL) {PLACE}\n(?:  was: (.*)\n)?(?:  now: (.*)\n)?"
    entries = re.findall(pattern, text, re.M)
    assert entries, "an amendment changes nothing"
    for action, *where, was, now in entries:
        assert was != now and (action == "ADD") == (not was) and (action == "CANCEL") == (not now)
        for place in places(*where):
            assert rooms.pop(place, "") == was, place
            if now:
                rooms[place] = now


def check_totals(rooms, text):
    guest_nights = sum(len(ids_in(guests)) for guests in rooms.values())
    assert re.search(rf"list has {len(rooms):,} room-nights? and {guest_nights:,} guest-nights?\.", text), text


def ids_in(guests):
    return re.findall(r"\((\w+),", guests)


def list_from_letters(letters, hotel):
    first = letters[f"{hotel}-00-list.txt"]
    rooms = read_list(first)
    check_totals(rooms, first)
    for number in range(1, sum(name.startswith(f"{hotel}-") for name in letters)):
        text = letters[f"{hotel}-{number:02}-amendment.txt"]
        apply_amendment(rooms, text)
        check_totals(rooms, text)
    return rooms


def agreed(one, other):
    if one["type"] == "child":
        return False
    return one["roommate"] == other["id"] or (one["sharing"] == "anyone" and one["sex"] == other["sex"])


def is_wrong_relative(one, other):
    are_adults = one["type"] == other["type"] == "adult"
    is_mixed = one["family"] == other["family"] and one["sex"] != other["sex"]
    return are_adults and is_mixed and one["roommate"] not in ("", other["id"])


def described(traveler):
    child = ", child" if traveler["type"] == "child" else ""
    return f"{traveler['name']} ({traveler['id']}, {traveler['sex']}{child})"


def check_rules(lists, stays, travelers, today):
    by_id = {each["id"]: each for each in travelers}
    stay_on = {day(night): stays[night // 2] for night in range(NIGHTS)}
    beds = collections.Counter()
    for hotel, rooms in lists.items():
        for (night, _), guests in rooms.items():
            if night < today:
                continue
            ids = ids_in(guests)
            main = stay_on[night]
            stay = main if main["id"] == hotel else main["overflow"]
            assert stay["id"] == hotel and len(ids) <= stay["beds"]
            room = [by_id[id] for id in ids]
            assert not room or guests == " + ".join(described(one) for one in room)
            for one in room:
                beds[one["id"], night] += 1
                assert one["type"] == "adult" or one["own_adult"] in ids, guests
                assert all(one["family"] == other["family"] or agreed(one, other) for other in room), guests
                assert not any(is_wrong_relative(one, other) for other in room), guests
    needed = [(each["id"], night) for each in travelers for night in dates(max(each["arrives"], today), each["departs"])]
    assert beds == collections.Counter(needed)


def check_limits(earlier, lists, stays, today):
    for night in dates(max(START, today), day(NIGHTS)):
        main = stays[(night - START).days // 2]
        if "rooms" not in main:
            continue
        rooms = [guests for place, guests in lists.get(main["id"], {}).items() if place[0] == night]
        assert len(rooms) <= main["rooms"]
        spare = main["overflow"]["id"]
        if any(place[0] == night for place in lists.get(spare, {}).keys() - earlier.get(spare, {}).keys()):
            assert sum(bool(ids_in(guests)) for guests in rooms) == main["rooms"]


def rows_by_night(stays):
    rows = {}
    for night in range(NIGHTS):
        main = stays[night // 2]
        for stay in filter(None, [main, main.get("overflow")]):
            rows[stay["id"], day(night)] = dict(stay)
    return rows


def fee_lines(hotel, text, earlier, rows, last_rows, today):
    """What a new letter should say of its fee, by the rooms that it cancels and the hotel's terms."""
    entries = re.findall(rf"^CANCEL {PLACE}$", text, re.M)
    if not entries:
        return []
    canceled = collections.Counter(night for where in entries for night, _ in places(*where))
    booked = collections.Counter(night for night, _ in earlier[hotel])
    fen = 0
    for night, count in canceled.items():
        terms = last_rows[hotel, night]
        taken_back = max(booked[night] - rows.get((hotel, night), {}).get("rooms", booked[night]), 0)
        if today > terms["free_until"]:
            fen += (count - taken_back) * ((round(100 * terms["price"]) * terms["late_fee"] + 50) // 100)
    if fen == 0:
        return ["This amendment carries no cancellation fee."]
    return [f"The cancellation fee for this amendment is {fen // 100:,}.{fen % 100:02} yuan."]


def leaders_list(lists, night):
    parts = []
    for hotel, rooms in sorted(lists.items()):
        numbers = sorted(int(room) for date, room in rooms if date == night)
        if numbers:
            parts.append(f"酒店{hotel} ({hotel})\n" + "".join(f"Room {n}: {rooms[night, str(n)]}\n" for n in numbers))
    return "\n".join(parts) or "No room is booked for that night.\n"


def past_of(lists, today):
    return {(hotel, place): rooms[place] for hotel, rooms in lists.items() for place in rooms if place[0] < today}


def options_needed(lists, stays, travelers, today):
    rooms = [guests for rooms in lists.values() for (night, _), guests in rooms.items() if night >= today]
    booked = {id for guests in rooms for id in ids_in(guests)}
    missing = booked - {each["id"] for each in travelers}
    options = ["--cancel-most"] if 2 * len(missing) > len(booked) else []
    rows = rows_by_night(stays)
    for hotel, its_rooms in lists.items():
        if any(night >= today and (hotel, night) not in rows for night, _ in its_rooms):
            options += ["--drop", hotel]
    return options


def play(booking_count, run_count, day_count=30, hotels_change=False, has_limits=False):
    """The runs are spread over `day_count` days, from 30 days before the tour."""
    rng = random.Random(booking_count)
    bookings = [draw_booking(rng, number) for number in range(booking_count)]
    stays, letters, lists, last_rows = first_stays(), {}, {}, {}
    with tempfile.TemporaryDirectory(dir=".") as folder:
        tour = pathlib.Path(folder)
        for number in range(run_count):
            today = day(day_count * number // run_count - 30)
            travelers = [each for booking in bookings for each in booking]
            if has_limits:
                for stay in rng.sample(stays, 3):
                    change_limit(rng, stay, booking_count)
            write_hotels(tour, stays)
            write_travelers(tour, travelers)
            run(tour, "amend", "--today", str(today), *options_needed(lists, stays, travelers, today))

            sent, earlier, past = letters, lists, past_of(lists, today)
            letters = {path.name: path.read_text(encoding="utf-8") for path in tour.glob("letters/*")}
            assert sent.items() <= letters.items(), "a letter has changed"
            lists = {hotel: list_from_letters(letters, hotel) for hotel in {name.split("-")[0] for name in letters}}
            assert lists == {hotel: read_list(run(tour, "list", hotel)) for hotel in lists}
            assert past_of(lists, today) == past
            check_rules(lists, stays, travelers, today)
            check_limits(earlier, lists, stays, today)
            rows = rows_by_night(stays)
            last_rows.update(rows)
            for name in letters.keys() - sent.keys():
                stated = re.findall(r"^(.*fee.*)\nThe whole list has", letters[name], re.M)
                assert stated == fee_lines(name.split("-")[0], letters[name], earlier, rows, last_rows, today), name
            night = day(number % NIGHTS)
            assert run(tour, "night", str(night)) == leaders_list(lists, night)

            for changed in rng.sample(range(booking_count), 1 + booking_count // 10):
                bookings[changed] = draw_booking(rng, changed) if rng.random() < 0.5 else []
            if hotels_change:
                change_stay(rng, rng.choice(stays))
        assert "amendment" in run(tour, "status")


if len(sys.argv) == 3:
    play(int(sys.argv[1]), int(sys.argv[2]))
else:
    play(25, 30)
    play(30, 45, day_count=45, hotels_change=True)
    play(600, 3)
    play(20, 45, day_count=45, hotels_change=True, has_limits=True)
    play(500, 3, has_limits=True)
