#!/usr/bin/env python3
"""Runs three years of a made-up market through the built server, and compares its rechecks,
replacement requests, series and indexes with a plain model of what README.md says."""
import math
import random
import statistics
import sys
from collections import Counter
from fractions import Fraction

sys.dont_write_bytecode = True
from service import Service

MONTHS = [f"{year}-{month:02}" for year in (2023, 2024, 2025) for month in range(1, 13)]
MISSING = {"missing": True}
SHOCKS = {"2024-06": 3, "2025-04": 1 / 3}  # Prices land on both sides of the limit for any change.
dice = random.Random(2)
cases_met = Counter()
closed_middles = {}  # each group's two middle changes, by the group and the month's number
closed_means = {}  # and its mean, by the same
closed_counts = {}  # and how many products are in that mean
group_points = {}  # its index and how many products are in that, by group, number and whether it's regular
baskets = {}  # their weights, by the month's number


def unit_price(report):
    return Fraction(report["price_cents"], report["size"])


class Product:
    def __init__(self, service, shop, group):
        self.description = "Coffee"
        self.id = service.add("products", shop=shop, group=group, description=self.description)
        self.group = group
        self.groups = {}  # the one that it was in when each month closed, by the month's number
        self.absences = 0
        self.is_replacement = False
        self.index = None
        self.anchor = None  # the month's number and index, at its latest regular price or else its first
        self.points = []
        self.published = []  # the points that the server has sent so far
        self.restock()

    def restock(self):
        self.cents, self.size = dice.randint(200, 2000), dice.randint(200, 900)
        self.is_gone = False
        self.last = None  # the month's number, report and index, when it was last priced
        self.last_confirmed = None  # the month's number and report, when it last had a price that wasn't in doubt
        self.last_regular = None  # the month's number and report, when it last had a regular price

    def on_shelf(self, inflation):
        self.cents = round(self.cents * inflation * dice.uniform(0.95, 1.05))
        if self.last and self.last[1]["on_sale"] and dice.random() < 0.4:
            self.cents = self.last[1]["price_cents"]
        if dice.random() < 0.05:
            self.size = round(self.size * dice.uniform(0.7, 0.95))
        self.is_gone |= dice.random() < 0.04
        if self.is_gone or dice.random() < 0.1:
            return MISSING
        on_sale = dice.random() < (0.1 if self.last else 0.5)
        cents = round(self.cents * dice.uniform(0.4, 0.9)) if on_sale else self.cents
        return {"price_cents": cents, "size": self.size, "on_sale": on_sale}

    def is_priced(self):
        return self.report not in (None, MISSING)

    def change(self):
        if self.last and self.is_priced():
            return unit_price(self.report) / unit_price(self.last[1])

    def screened_change(self):
        return unit_price(self.report) / unit_price(self.last_confirmed[1])

    def regular_change(self, number):
        then, report = self.last_regular
        between = math.prod(closed_means[self.bridge(then, away), away] for away in range(then + 1, number))
        return unit_price(self.report) / unit_price(report) / between

    def bridge(self, then, away):
        """The group whose figures stand for the month `away`, in a comparison with the price from `then`."""
        return self.group if (self.group, away - 1, True) in group_points else self.groups[then]

    def is_monthly(self, number):
        return self.is_priced() and self.last_confirmed and self.last_confirmed[0] == number - 1

    def sale_step(self):
        return self.report["on_sale"] - self.last_confirmed[1]["on_sale"]


def middle_changes(group, products, number):
    peers = [
        peer.screened_change()
        for peer in products
        if peer.group == group and peer.is_monthly(number) and peer.sale_step() == 0
    ]
    return [statistics.median_low(peers), statistics.median_high(peers)] if len(peers) >= 3 else [1, 1]


def is_first_outlier(product, products):
    if product.is_replacement:
        return True
    prices = [unit_price(peer.report) for peer in products if peer.group == product.group and peer.is_priced()]
    medians = [statistics.median_low(prices), statistics.median_high(prices)] if len(prices) >= 3 else []
    return not all(Fraction(1, 3) <= unit_price(product.report) / median <= 3 for median in medians)


def is_outlier(product, products, number):
    if not product.is_priced():
        return False
    if not product.last_confirmed:
        return is_first_outlier(product, products)
    if not Fraction(1, 3) <= product.screened_change() <= 3:
        return True
    then = product.last_confirmed[0]
    months = [closed_middles[product.bridge(then, away), away] for away in range(then + 1, number)]
    months.append(middle_changes(product.group, products, number))
    medians = [math.prod(side) for side in zip(*months)]
    least = Fraction(1, 2) if product.sale_step() > 0 else Fraction(4, 5)
    most = 2 if product.sale_step() < 0 else Fraction(5, 4)
    return not all(least <= product.screened_change() / median <= most for median in medians)


def move(service, product, group):
    if group == product.group:
        return
    moved = service.call(service.boss, "POST", f"/products/{product.id}/move", {"group": group})
    assert (moved["group"], moved["absences"]) == (group, product.absences), moved
    product.group = group
    cases_met["moved in a gap" if product.absences else "moved"] += 1


def maybe_move(service, product, products):
    if dice.random() < (0.1 if product.absences else 0.02):
        move(service, product, dice.choice(products).group)


def collect(service, collector, products, month):
    inflation = SHOCKS.get(month) or dice.choice([1, 1.01, 1.02, 0.98, 1.3])
    for product in dice.sample(products, len(products)):
        if product.absences >= 3 and dice.random() < 0.7:
            path = f"/rounds/{month}/replacements/{product.id}"
            product.description = f"Coffee from {month}"
            service.call(collector, "POST", path, {"description": product.description})
            product.restock()
            product.is_replacement = True
            product.absences = 0
        maybe_move(service, product, products)
        product.truth = product.on_shelf(inflation)
        product.report = product.second = None
        if dice.random() < 0.03:
            continue
        product.report = product.first = product.truth
        if product.truth != MISSING and dice.random() < 0.05:
            product.report = product.first = {**product.truth, "price_cents": product.cents * 10}
        service.call(collector, "POST", f"/rounds/{month}/reports/{product.id}", product.first)
        product.absences = product.absences + 1 if product.first == MISSING else 0


def recheck(service, collector, products, month, number):
    while True:
        due = [each for each in products if not each.second and is_outlier(each, products, number)]
        offered = service.items(collector, f"/rounds/{month}/rechecks")
        assert {item["product"] for item in offered} == {each.id for each in due}, month
        if not due or dice.random() < 0.1:
            return
        product = dice.choice(due)
        product.second = MISSING if dice.random() < 0.1 else product.truth
        if product.second != MISSING and dice.random() < 0.15:
            product.second = {**product.truth, "on_sale": not product.truth["on_sale"]}
            cases_met["disputed sale"] += 1
        service.call(collector, "POST", f"/rounds/{month}/rechecks/{product.id}/claim")
        service.call(collector, "POST", f"/rounds/{month}/rechecks/{product.id}/report", product.second)
        if product.second != MISSING:
            product.report = product.second
        cases_met["recheck"] += 1


def find_doubted(products, number):
    return {
        each
        for each in products
        if each.second == MISSING or (is_outlier(each, products, number) and each.second != each.first)
    }


def changes_in_mean(confirmed, number, is_regular):
    counted = [each for each in confirmed if each.last_regular and not (is_regular and each.report["on_sale"])]
    return [each.regular_change(number) for each in counted]


def mean_of(changes):
    return statistics.geometric_mean(changes) if changes else 1


def extend_group_index(group, number, has_price, regular_changes, changes_with_sales):
    if changes_with_sales and (group, number - 1, True) not in group_points:
        group_points[group, number - 1, True] = group_points[group, number - 1, False] = (100, 0)
    if (group, number - 1, True) in group_points:
        before, _ = group_points[group, number - 1, True]
        for is_regular, changes in [(True, regular_changes), (False, changes_with_sales)]:
            group_points[group, number, is_regular] = (before * mean_of(changes), len(changes))
    elif has_price:
        group_points[group, number, True] = group_points[group, number, False] = (100, 0)


def extend_series(product, number, is_doubted):
    is_priced = product.is_priced()
    if product.index is None and not is_priced:
        return
    point = {"month": MONTHS[number], "basis": "observed", "estimated": False}
    is_regular = is_priced and not is_doubted and not product.report["on_sale"]
    is_first_regular = is_regular and product.is_replacement and product.last and not product.last_regular
    is_joining = is_first_regular and product.report["price_cents"] != product.last[1]["price_cents"]
    if is_first_regular:
        cases_met["first regular price" if is_joining else "opening price kept"] += 1
    if product.index is None:
        product.index = 100
        product.anchor = (number, 100)
    elif product.change() and not is_joining:
        product.index = product.last[2] * product.change()
    else:
        then, index = product.anchor
        followed = product.groups[then + 1]
        product.index = index * math.prod(closed_means[followed, away] for away in range(then + 1, number + 1))
        basis = "replacement" if is_priced else "missing" if product.report else "not_collected"
        point.update(basis=basis, estimated=True, estimated_from=closed_counts[followed, number])
    if product.report:
        point.update(description=product.description)
    if is_priced:
        point.update(product.report, unconfirmed=is_doubted)
        product.last = (number, product.report, product.index)
    if is_priced and not is_doubted:
        product.last_confirmed = (number, product.report)
    if is_regular:
        product.last_regular = (number, product.report)
        product.anchor = (number, product.index)
    product.points.append((product.index, point))
    cases_met[point["basis"]] += 1


def close_month(groups, products, number):
    doubted = find_doubted(products, number)
    cases_met["unconfirmed"] += len(doubted)
    for group in groups:
        priced = [each for each in products if each.group == group and each.is_priced()]
        confirmed = [each for each in priced if each not in doubted]
        regular_changes = changes_in_mean(confirmed, number, is_regular=True)
        changes_with_sales = changes_in_mean(confirmed, number, is_regular=False)
        closed_middles[group, number] = middle_changes(group, products, number)
        closed_means[group, number] = mean_of(regular_changes)
        closed_counts[group, number] = len(regular_changes)
        extend_group_index(group, number, bool(priced), regular_changes, changes_with_sales)
    for product in products:
        product.groups[number] = product.group
        extend_series(product, number, is_doubted=product in doubted)


def group_index(group, is_regular):
    points = []
    for number, month in enumerate(MONTHS):
        if (group, number, is_regular) in group_points:
            index, count = group_points[group, number, is_regular]
            points.append({"month": month, "index": index, "products": count, "estimated": bool(points) and count == 0})
    return points


def overall_level(number, is_regular):
    start = max(start for start in baskets if start <= number)
    link, at_link = (start, 100) if start == min(baskets) else (start - 1, overall_level(start - 1, True))
    relatives = [
        group_points.get((group, number, is_regular), [100])[0] / group_points.get((group, link, True), [100])[0]
        for group in baskets[start]
    ]
    return at_link * statistics.fmean(relatives, list(baskets[start].values()))


def overall_index(is_regular):
    points = []
    for number in range(min(baskets), len(MONTHS)):
        start = max(start for start in baskets if start <= number)
        estimated_weight = sum(
            weight
            for group, weight in baskets[start].items()
            if points and group_points.get((group, number, is_regular), [100, 0])[1] == 0
        )
        point = {"month": MONTHS[number], "index": overall_level(number, is_regular), "basket": MONTHS[start]}
        points.append({**point, "estimated_weight": estimated_weight, "estimated": estimated_weight > 0})
    return points


def weigh(service, groups, number):
    baskets[number] = {group: dice.randint(1, 1_000_000) for group in dice.sample(groups, len(groups) - 1)}
    service.call(service.boss, "POST", "/baskets", {"from": MONTHS[number], "weights": baskets[number]})


def check_index(service, path, expected):
    for year_before, point in zip(expected, expected[12:]):
        point["year_change"] = (point["index"] / year_before["index"] - 1) * 100
    for point, modeled in zip(service.call(service.boss, "GET", path)["points"], expected, strict=True):
        assert point.keys() == modeled.keys(), (path, point, modeled)
        for name, value in modeled.items():
            is_figure = name in ("index", "year_change")
            assert abs(point[name] - value) < 0.0000501 if is_figure else point[name] == value, (path, point, modeled)


def read_series(service, product):
    return service.call(service.boss, "GET", f"/products/{product.id}/series")["points"]


def check_closed_months_stay(service, products, new_months):
    for product in products:
        points = read_series(service, product)
        assert points[: len(product.published)] == product.published, product.id
        assert len(points) <= len(product.published) + new_months, product.id
        product.published = points


with Service() as service:
    ann, bob = service.hire("ann"), service.hire("bob")
    shops = [service.add("shops", name="Shop", address="Street") for _ in range(3)]
    groups = [service.add("groups", name="Coffee", unit="g") for _ in range(7)]
    products = []
    # The fifth starts late, the sixth never does, and the seventh is split from the largest.
    for group, count in zip(groups, (1, 3, 4, 12)):
        products += [Product(service, dice.choice(shops), group) for _ in range(count)]

    for number, month in enumerate(MONTHS):
        for product in products:
            maybe_move(service, product, products)
        if number == 22:
            for product in products[8:14]:
                move(service, product, groups[6])
        service.call(service.boss, "POST", "/rounds", {"month": month})
        if number == 15:
            products += [Product(service, dice.choice(shops), groups[4]) for _ in range(2)]
        if number in (5, 9, 10, 13, 20, 30):
            weigh(service, groups, number if baskets else 2)  # The first covers the past.
        for shop in shops:
            service.call(ann, "POST", f"/rounds/{month}/lists/{shop}/claim")
        collect(service, ann, products, month)
        recheck(service, bob, products, month, number)
        check_closed_months_stay(service, products, new_months=0)
        service.call(service.boss, "POST", f"/rounds/{month}/close?force=true")
        check_closed_months_stay(service, products, new_months=1)
        close_month(groups, products, number)
        requested = {item["id"] for item in service.items(service.boss, "/replacements")}
        assert requested == {each.id for each in products if each.absences >= 3}, month

    service.kill()
    service.start()
    for product in products:
        for point, (index, expected) in zip(read_series(service, product), product.points, strict=True):
            assert abs(point.pop("index") - index) < 0.0000501, (point, float(index))
            assert point == expected, (point, expected)
    for is_regular, query in [(False, ""), (True, "?regular=true")]:
        check_index(service, f"/index{query}", overall_index(is_regular))
        for group in groups:
            check_index(service, f"/groups/{group}/index{query}", group_index(group, is_regular))

assert groups[6] in baskets[20] and closed_means[groups[6], 22] != 1, "the split has to reach the overall index"
assert len(cases_met) == 11 and min(cases_met.values()) >= 5, cases_met
