#!/usr/bin/env python3
"""Compares the server's distances with a slow version that uses exact fractions and other methods.

The shapes are on a coarse grid, so that they often touch, overlap and line up.
"""
import math
import random
import sys
from fractions import Fraction

sys.dont_write_bytecode = True
from api import Server, plan


def point_to_edge(p, a, b):
    dx, dy = b[0] - a[0], b[1] - a[1]
    along = Fraction((p[0] - a[0]) * dx + (p[1] - a[1]) * dy, dx * dx + dy * dy or 1)
    along = min(max(along, 0), 1)
    return (a[0] + along * dx - p[0]) ** 2 + (a[1] + along * dy - p[1]) ** 2


def edge_to_edge(a, b, c, d):
    ux, uy, vx, vy = b[0] - a[0], b[1] - a[1], d[0] - c[0], d[1] - c[1]
    candidates = [point_to_edge(*three) for three in [(a, c, d), (b, c, d), (c, a, b), (d, a, b)]]
    if ux * vy != uy * vx:
        along = Fraction((c[0] - a[0]) * vy - (c[1] - a[1]) * vx, ux * vy - uy * vx)
        if 0 <= along <= 1:
            candidates.append(point_to_edge((a[0] + along * ux, a[1] + along * uy), c, d))
    return min(candidates)


def edges(kind, points):
    return list(zip(points, points[1:] + (points[:1] if kind != "path" else [])))


def is_inside(p, corners):
    """Counts the edges straight above the point."""
    above = [
        a[1] + Fraction(p[0] - a[0], b[0] - a[0]) * (b[1] - a[1]) > p[1]
        for a, b in edges("area", corners)
        if (a[0] > p[0]) != (b[0] > p[0])
    ]
    return sum(above) % 2 == 1


def millimeters(kind, points, outline):
    if any(is_inside(p, outline) for p in points):
        return 0
    if kind == "area" and any(is_inside(p, points) for p in outline):
        return 0
    pairs = ((*e, *f) for e in edges(kind, points) for f in edges("area", outline))
    squared = min(edge_to_edge(*pair) for pair in pairs) * 1_000_000
    root = math.isqrt(int(squared))
    return root if root * root == squared else root + 1


def anywhere():
    return [99_999_000 + random.randint(0, 30), -99_999_000 + random.randint(0, 30)]


def star():
    (x, y), size = anywhere(), random.choice([2, 5, 20])
    corners = []
    for dx, dy in [(1, 0), (1, 1), (0, 1), (-1, 1), (-1, 0), (-1, -1), (0, -1), (1, -1)]:
        length = random.randint(1, size)
        corners.append([x + dx * length, y + dy * length])
    return corners[:: random.choice([1, -1])]


random.seed(1)
with Server() as server:
    terms = {"owners": ["admin"], "warning_days": 0}
    parcels = [
        {"id": f"p{i}", "outline": star(), "notice_distance": random.randint(0, 8), **terms}
        for i in range(25)
    ]
    server.call("POST", "/parcels", {"parcels": parcels})
    work = server.call("POST", "/works", plan({"point": parcels[0]["outline"][0]}))["id"]
    for kind in ["point", "path", "area"] * 20:
        points = star() if kind == "area" else [anywhere() for _ in range(1 if kind == "point" else 3)]
        server.call("PUT", f"/works/{work}", plan({kind: points[0] if kind == "point" else points}))
        expected = {}
        for parcel in parcels:
            distance = millimeters(kind, points, parcel["outline"])
            if distance <= parcel["notice_distance"] * 1000:
                expected[parcel["id"]] = distance
        found = {p["id"]: p["distance"] * 1000 for p in server.call("GET", f"/inbox/{work}")["parcels"]}
        assert found == expected, (kind, points, found, expected)
