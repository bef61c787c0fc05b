#!/usr/bin/env python3
"""Sends the largest outlines, uploads and lists of holders and batches of receipts, renames the largest
parcel, corrects the start, and checks that they survive a crash."""
import math
import sys
import time
from datetime import datetime, timedelta, timezone

sys.dont_write_bytecode = True
from api import Server, plan

PEOPLE = 200


def circle(x, y, radius, points):
    angles = (2 * math.pi * i / points for i in range(points))
    return [[round(x + radius * math.cos(a), 3), round(y + radius * math.sin(a), 3)] for a in angles]


def parcel(number, points, owners, tenants=()):
    return {
        "id": f"field-{number}",
        "outline": circle(number % 50 * 400, number // 50 * 400, 190, points),
        "owners": [f"person{i % PEOPLE}" for i in owners],
        "tenants": [f"person{i % PEOPLE}" for i in tenants],
        "notice_distance": 100_000,
        "warning_days": 3650,
    }


def listed(server, work):
    return sum(len(item["notice"]["parcels"]) for item in server.all_items(f"/works/{work}/notices"))


def record(server, work, people):
    """Each has the longest note, and is earlier than the one before, so it changes its notice."""
    time.sleep(0.01)
    now = datetime.now(timezone.utc)
    receipts = [
        {
            "person": f"person{person}",
            "version": 1,
            "how": "letter",
            "at": (now - timedelta(microseconds=i)).isoformat(),
            "note": "\N{TRACTOR}" * 500,
        }
        for i, person in enumerate(people)
    ]
    assert server.call("POST", f"/works/{work}/receipts", {"receipts": receipts})["saved"] == 1000


with Server() as server:
    for i in range(PEOPLE):
        server.call("POST", "/people", {"name": f"person{i}"})
    server.call("POST", "/parcels", {"parcels": [parcel(i, 400, [i]) for i in range(1000)]})

    trench = [[i * 4, round(i + 300 * math.sin(i / 30), 3)] for i in range(5000)]
    work = server.call("POST", "/works", plan({"path": trench}))["id"]
    assert listed(server, work) == 1000

    large = [parcel(i, 5000, range(100), range(100, 200)) for i in range(1000, 1050)]
    server.call("POST", "/parcels", {"parcels": large})
    area = {"area": circle(10_000, 4_000, 3_000, 5000)}
    server.call("PUT", f"/works/{work}", plan(area))
    assert len(server.all_items("/unreached")) == PEOPLE
    record(server, work, [i % PEOPLE for i in range(1000)])
    record(server, work, [0] * 1000)
    new_id = "n" * 64
    assert len(server.call("POST", "/parcels/field-1000/rename", {"id": new_id})["outline"]) == 5000

    for minute in range(1, 4):
        edit = {**plan(area), "starts_at": f"2000-01-01T00:0{minute}:00Z", "revision": 1 + minute}
        server.call("PUT", f"/works/{work}", edit)

    server.crash_and_restart()
    assert sum(len(item["receipts"]) for item in server.all_items("/unreached")) == 2000
    assert len(server.all_items("/parcels")) == 1050
    assert listed(server, work) == 1000 + 50 * PEOPLE
    late = [[it["parcel"] for it in item["late"]] for item in server.all_items("/late-notices")]
    assert len(late) == PEOPLE and sum(map(len, late)) == 1000 + 50 * PEOPLE
    assert all(ids.count(new_id) == 1 and "field-1000" not in ids for ids in late)

    server.call("PUT", f"/works/{work}", plan({"point": [100_000_000, -100_000_000]}))
    statuses = [item["notice"]["status"] for item in server.all_items(f"/works/{work}/notices")]
    assert statuses == ["no_longer_affected"] * PEOPLE
