#!/usr/bin/env python3
"""Takes the largest basket through a year and a month, and lists the longest page of such baskets."""
import sys
from concurrent.futures import ThreadPoolExecutor

sys.dont_write_bytecode = True
from service import Service

MOST_GROUPS = 1000
LONGEST_PAGE = 500
MONTHS = [f"{year}-{month:02}" for year in range(2025, 2070) for month in range(1, 13)]

with Service() as service, ThreadPoolExecutor(8) as pool:
    boss, ann = service.boss, service.hire("ann")
    shop = service.add("shops", name="Shop", address="Street")
    groups = list(pool.map(lambda _: service.add("groups", name="Group", unit="g"), range(MOST_GROUPS + 1)))
    service.call(boss, "POST", "/baskets", {"from": MONTHS[0], "weights": dict.fromkeys(groups, 1)}, expect=[400])

    weights = dict.fromkeys(groups[:MOST_GROUPS], 1_000_000)
    baskets = [{"from": month, "weights": weights} for month in MONTHS[:1] + MONTHS[13 : 13 + LONGEST_PAGE]]
    assert list(pool.map(lambda basket: service.call(boss, "POST", "/baskets", basket), baskets)) == baskets
    assert service.items(boss, "/baskets") == baskets[::-1]

    products = list(pool.map(lambda id: service.add("products", shop=shop, group=id, description="Item"), weights))
    for number, month in enumerate(MONTHS[:13]):
        service.call(boss, "POST", "/rounds", {"month": month})
        service.call(ann, "POST", f"/rounds/{month}/lists/{shop}/claim")
        price = {"price_cents": 1000 + 10 * number, "size": 500}
        list(pool.map(lambda id: service.call(ann, "POST", f"/rounds/{month}/reports/{id}", price), products[1:]))
        service.call(boss, "POST", f"/rounds/{month}/close?force=true")

    # One group has no price, so it stays at 100.
    points = service.call(boss, "GET", "/index")["points"]
    assert [point["index"] for point in points] == [round(100 + 0.999 * number, 4) for number in range(13)], points
    assert [point["estimated_weight"] for point in points] == [0] + [1_000_000] * 12, points
    assert points[-1]["year_change"] == 11.988
