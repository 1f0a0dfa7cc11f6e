#!/usr/bin/env python3
"""Takes a resort that's larger than any real hotel to five stars, one plan at a time.

Each plan is written into the inventory here, as staff would write it, and the built program has to
award the promised band on the plan's last day.
"""
import json
import os
import random
import subprocess
import tempfile

TODAY = "2027-01-07"
ROOM_TYPES, ROOM_FACILITIES, HOTEL_FACILITIES = 40, 150, 150
rng = random.Random(1)
in_rooms = [f"room facility {n}" for n in range(ROOM_FACILITIES)]
in_hotel = [f"hotel facility {n}" for n in range(HOTEL_FACILITIES)]


def make_scheme():
    facilities = {name: {"scope": "rooms", "evidence": "document"} for name in in_rooms}
    facilities |= {name: {"scope": "hotel", "evidence": "document"} for name in in_hotel}
    groups = []
    for at, (room, hotel) in enumerate(zip(in_rooms, in_hotel)):
        awards = [{"facility": room, "percent": p, "points": p // 10} for p in (25, 60, 100)]
        awards.append({"facility": hotel, "points": rng.randint(1, 20)})
        groups.append({"name": f"group {at}", "awards": awards})

    bands = []
    for stars in range(1, 6):
        mandatory = [{"facility": name, "percent": 18 * stars} for name in in_rooms[: 10 * stars]]
        mandatory += [{"facility": name} for name in in_hotel[: 10 * stars]]
        bands.append({"stars": stars, "points": 500 + 230 * stars, "mandatory": mandatory})

    return {"evidence_valid_days": 730, "facilities": facilities, "groups": groups, "bands": bands}


def make_area(names, rooms=None):
    facilities, estimates = [], []
    for name in names:
        if rng.random() < 0.3:
            evidence = {"kind": rng.choice(["photo", "document"]), "date": "2026-06-01"}
            season = rng.choice(["jan-dec", "apr-oct"])
            facilities.append({"name": name, "open": season, "evidence": [evidence]})
            if rooms:
                facilities[-1]["rooms"] = rng.randint(1, rooms)

        def estimate(work, **more):
            return {"work": work, "facility": name, "cost": rng.randint(0, 5000), **more}

        per_room = rng.randint(90, 110) if rooms else 0
        estimates.append(estimate("install", per_room=per_room, evidence="document"))
        estimates += [estimate("extend"), estimate("verify", evidence="inspection")]

    return {"facilities": facilities, "estimates": estimates}


def make_hotel():
    sizes = [rng.randint(20, 480) for _ in range(ROOM_TYPES)]
    room_types = [
        {"name": f"type {at}", "rooms": size, **make_area(in_rooms, size)}
        for at, size in enumerate(sizes)
    ]
    return {"name": "Resort", "room_types": room_types, **make_area(in_hotel)}


def review(hotel, day):
    with open("hotel.json", "w") as file:
        json.dump(hotel, file)
    command = [os.environ["PROGRAM"], "scheme.json", "hotel.json", "--json", "--on", day]
    return json.loads(subprocess.run(command, check=True, stdout=subprocess.PIPE, timeout=120).stdout)


def carry_out(hotel, step):
    area = next((t for t in hotel["room_types"] if t["name"] == step.get("room_type")), hotel)
    job = step["estimate"]
    evidence = [{"kind": job["evidence"], "date": TODAY}] if "evidence" in job else []
    if job["work"] == "install":
        rooms = {} if area is hotel else {"rooms": step["new_rooms"]}
        entry = {"name": job["facility"], "open": job["open"], "evidence": evidence, **rooms}
        area["facilities"].append(entry)
        return

    for entry in area["facilities"]:
        if entry["name"] == job["facility"]:
            entry["evidence"] += evidence
            if job["work"] == "extend":
                entry["open"] += "," + job["open"]


def check_coverage(hotel, assessment):
    """All the evidence here is current, and a season is the whole year or falls short of it."""
    covered = dict.fromkeys(in_rooms, 0)
    for room_type in hotel["room_types"]:
        for entry in room_type["facilities"]:
            if "jan-dec" in entry["open"] and any(e["kind"] != "photo" for e in entry["evidence"]):
                covered[entry["name"]] += entry["rooms"]

    total = sum(room_type["rooms"] for room_type in hotel["room_types"])
    assert assessment["coverage"] == [
        {"facility": name, "share": {"covered": rooms, "total": total}}
        for name, rooms in covered.items()
    ]


scratch = tempfile.TemporaryDirectory()
os.chdir(scratch.name)
with open("scheme.json", "w") as file:
    json.dump(make_scheme(), file)

hotel = make_hotel()
result = review(hotel, TODAY)
assert result["assessment"]["stars"] == 0
while result["proposal"]["outcome"] != "top_band":
    plan = result["proposal"]
    assert plan["outcome"] == "affordable", plan
    for step in plan["steps"]:
        carry_out(hotel, step)
    assert review(hotel, plan["holds_until"])["assessment"]["stars"] == plan["stars"]
    result = review(hotel, TODAY)
    assert result["assessment"]["stars"] == plan["stars"]
    check_coverage(hotel, result["assessment"])

assert result["assessment"]["stars"] == 5
