#!/usr/bin/env python3
"""Takes the largest shop and group through four rounds, with the longest descriptions and the most
extreme prices, sent on eight connections at once. In the second, every price has a recheck due, and
RECHECKED of them get one. In the third, the whole group is on sale. Then every product is moved to
another group, which is filled to its limit."""
import os
import sys
import time
from concurrent.futures import ThreadPoolExecutor

sys.dont_write_bytecode = True
from service import Service

MOST_PRODUCTS = 2000
RECHECKED = int(os.environ.get("RECHECKED", 100))  # slow/largest.sh does them all.
CHEAPEST = {"price_cents": 1, "size": 1_000_000}
DEAREST = {"price_cents": 1_000_000_000, "size": 0.001}
MISSING = {"missing": True}
ROUNDS = [  # the month, the report on all but one product, and the report on that one
    ("2026-01", CHEAPEST, CHEAPEST),
    ("2026-02", DEAREST, MISSING),
    ("2026-03", {**DEAREST, "on_sale": True}, MISSING),
    ("2026-04", DEAREST, MISSING),
]

with Service() as service, ThreadPoolExecutor(8) as pool:
    boss, ann, bob = service.boss, service.hire("ann"), service.hire("bob")
    shop = service.add("shops", name="n" * 200, address="a" * 200)
    group = service.add("groups", name="n" * 200, unit="g")
    product = {"shop": shop, "group": group, "description": "d" * 200}
    products = list(pool.map(lambda _: service.add("products", **product), range(MOST_PRODUCTS)))

    other_shop = service.add("shops", name="Other", address="Street")
    other_group = service.add("groups", name="Other", unit="g")
    for extra in ({**product, "shop": other_shop}, {**product, "group": other_group}):
        refusal = service.call(boss, "POST", "/products", extra, expect=[409])
        assert refusal["error"] == "too_many_products"

    for month, price, last_report in ROUNDS:
        began = time.monotonic()
        path = f"/rounds/{month}"
        service.call(boss, "POST", "/rounds", {"month": month})
        service.call(ann, "POST", f"{path}/lists/{shop}/claim")
        assert len(service.call(ann, "GET", f"{path}/lists/{shop}")["items"]) == MOST_PRODUCTS
        list(pool.map(lambda id: service.call(ann, "POST", f"{path}/reports/{id}", price), products[:-1]))
        service.call(ann, "POST", f"{path}/reports/{products[-1]}", last_report)

        def recheck(id):
            service.call(bob, "POST", f"{path}/rechecks/{id}/claim")
            service.call(bob, "POST", f"{path}/rechecks/{id}/report", price)

        if month == "2026-02":
            assert len(service.items(bob, f"{path}/rechecks")) == MOST_PRODUCTS - 1
            list(pool.map(recheck, products[:RECHECKED]))
        due = {item["product"] for item in service.items(bob, f"{path}/rechecks")}
        assert due == set(products[RECHECKED:-1] if month > "2026-01" else [])
        service.call(boss, "POST", f"{path}/close?force=true" if due else f"{path}/close")
        print(f"{month} took {time.monotonic() - began:.1f} s")

    assert len(service.items(boss, "/products")) == MOST_PRODUCTS
    for id, estimated_from in [(products[0], [None] * 3), (products[-1], [RECHECKED, 0, RECHECKED])]:
        points = service.call(boss, "GET", f"/products/{id}/series")["points"][1:]
        assert [point["index"] for point in points] == [1e20] * 3, points
        assert [point.get("estimated_from") for point in points] == estimated_from, points

    service.call(boss, "POST", "/baskets", {"from": "2026-01", "weights": {group: 1_000_000}})
    for path in (f"/groups/{group}/index", "/index"):
        points = service.call(boss, "GET", path)["points"]
        assert [point["index"] for point in points] == [100] + [1e20] * 3, points

    def move(id, to):
        return service.call(boss, "POST", f"/products/{id}/move", {"group": to}, expect=[200, 409])

    chai = service.add("products", shop=other_shop, group=other_group, description="Chai")
    assert move(chai, group)["error"] == "too_many_products"
    assert move(products[0], other_group)["group"] == other_group
    assert move(chai, group)["group"] == group

    # Two thousand race for the room that's left, and one has to lose.
    paths = [f"/products/{products[-1]}/series", f"/groups/{group}/index", "/index"]
    published = [service.call(boss, "GET", path) for path in paths]
    began = time.monotonic()
    replies = pool.map(lambda id: move(id, other_group), products[1:] + [chai])
    refusals = [reply["error"] for reply in replies if "error" in reply]
    print(f"moving took {time.monotonic() - began:.1f} s")
    assert refusals == ["too_many_products"], refusals
    assert [service.call(boss, "GET", path) for path in paths] == published
