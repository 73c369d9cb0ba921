#!/usr/bin/env python3
"""Reads the overall index of 5,000 products in 100 groups, over 24 months, in under a second."""
import sys
import time
from concurrent.futures import ThreadPoolExecutor

sys.dont_write_bytecode = True
from service import Service

MONTHS = [f"{year}-{month:02}" for year in (2024, 2025) for month in range(1, 13)]

with Service() as service, ThreadPoolExecutor(8) as pool:
    boss, ann = service.boss, service.hire("ann")
    shops = [service.add("shops", name="Shop", address="Street") for _ in range(5)]
    groups = [service.add("groups", name="Group", unit="g") for _ in range(100)]
    places = [{"shop": shops[at % 5], "group": groups[at // 50]} for at in range(5000)]
    products = list(pool.map(lambda place: service.add("products", description="Item", **place), places))
    service.call(boss, "POST", "/baskets", {"from": MONTHS[0], "weights": dict.fromkeys(groups, 1)})

    for number, month in enumerate(MONTHS):
        service.call(boss, "POST", "/rounds", {"month": month})
        for shop in shops:
            service.call(ann, "POST", f"/rounds/{month}/lists/{shop}/claim")

        def report(at):  # Each rises by 1% of its first price every month, and a tenth are on sale.
            price = {"price_cents": (4 + at % 3) * (100 + number), "size": 500, "on_sale": (at + number) % 10 == 0}
            service.call(ann, "POST", f"/rounds/{month}/reports/{products[at]}", price)

        list(pool.map(report, range(len(products))))
        service.call(boss, "POST", f"/rounds/{month}/close")

    for path in ("/index", "/index?regular=true"):
        began = time.monotonic()
        points = service.call(boss, "GET", path)["points"]
        seconds = time.monotonic() - began
        print(f"{path} took {seconds:.3f} s")
        assert [point["index"] for point in points] == list(range(100, 124)), points
        assert seconds < 1
