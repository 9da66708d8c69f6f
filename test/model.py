#!/usr/bin/env python3
"""Reads the built program's Spanish as a customer would, and checks it against a slow model of the
checkout in exact fractions. The catalogs are random, from fixed seeds."""
import bisect
import functools
import itertools
import json
import math
import os
import random
import re
import subprocess
import unicodedata
from collections import Counter
from datetime import date, timedelta
from fractions import Fraction as F

TODAY = date(2027, 1, 7)
HORIZON = 75  # Every date in these catalogs is fewer days ahead than this.
STALE = "the checkout charges less than that"
ONE_PACK = "is for one pack"
OTHER_OFFER = "another mixing offer ran in the lookback"
NO_MIXED_SAVING = "no saving holds for every mix"
# What each unit of the catalog, and each basis that a label may print, comes to in a common unit.
UNITS = {"g": (1, "g"), "kg": (1000, "g"), "ml": (1, "ml"), "l": (1000, "ml"),
         "m": (1, "m"), "piece": (1, "piece"), "dose": (1, "dose")}
BASES = {"100 g": (100, "g"), "100 ml": (100, "ml"), "metro": (1, "m"), "pieza": (1, "piece"), "dosis": (1, "dose")}


@functools.cache
def date_of(day):
    """Days always count forward: 0 is today, 1 is tomorrow and -1 is yesterday."""
    return str(TODAY + timedelta(day))


def day_of(text):
    return (date.fromisoformat(text) - TODAY).days


@functools.cache
def pesos(value):
    return F(str(value).replace(",", ""))


def two_places(amount):
    whole, hundredths = divmod(math.floor(amount * 100), 100)
    return f"{whole:,}.{hundredths:02}"


def without_accents(name):
    return unicodedata.normalize("NFC", name).translate(str.maketrans("áéíóúüÁÉÍÓÚÜ", "aeiouuAEIOUU"))


def name_key(name):
    return without_accents(name).strip().lower()


def respelled(rng, name):
    name = rng.choice([name, without_accents(name), unicodedata.normalize("NFD", name)])
    return rng.choice([name, name.upper()])


def random_deal(rng, most_packs):
    packs, buy = min(rng.choice([1, 1, 2, 3]), most_packs), rng.randint(2, most_packs)
    amount = rng.randint(1, rng.choice([60, 9000, 9000])) / 100
    return rng.choice([
        {"type": "percent_off", "percent": rng.choice([1, 15, 25, 33, 50, 100]), "packs": packs},
        {"type": "amount_off", "amount": amount, "packs": packs},
        {"type": "second_item", "percent": rng.choice([1, 2, 30, 50, 100])},
        {"type": "buy_pay", "buy": buy, "pay": rng.randint(1, buy - 1)},
        {"type": "price", "price": amount, "packs": packs},
    ])


def random_product(rng, sku, category, units):
    usual = rng.choice([50, 1003, 8999, rng.randint(20, 30000), rng.randint(1, 900_000_000)])
    ages = rng.sample(range(-5, 60), rng.randint(0, 3)) + [rng.choice([60, 400])]
    if rng.random() < 0.1:  # A new product, whose history may start inside the window.
        ages = [rng.randint(0, 40)]
    rng.shuffle(ages)
    return {
        "sku": sku, "name": f"Loción {sku}", "category": respelled(rng, rng.choice([category, f" {category} "])),
        "contents": {"count": rng.randint(1, 3), "amount": rng.choice([0.125, 1, 7, 10, 399]), "unit": rng.choice(units)},
        "prices": [{"from": date_of(-age), "price": (usual + rng.choice([0, 0, 1, usual // 9])) / 100} for age in ages],
    }


def random_offers(rng, skus, max_packs):
    """Most products get one running offer, which they may share, among others that aren't running."""
    def offer(skus, began, ends, terms=None):
        return {"skus": skus, "from": date_of(began), "until": ends if ends is None else date_of(ends),
                "terms": terms or random_deal(rng, min(3, max_packs))}

    offers, left = [], rng.sample(skus, len(skus))
    while left:
        size = rng.choice([1, 1, 2, 3])
        sharing, left = left[:size], left[size:]
        if rng.random() < 0.9:
            began = -rng.choice([0, rng.randint(1, 20)])
            offers.append(running := offer(sharing, began, rng.choice([None, 0, 3])))
            # Each earlier offer overlaps the next, leads straight into it, or leaves a day's gap.
            for _ in range(rng.choice([0, 0, 1, 3])):
                ends = min(began - rng.choice([-4, 1, 1, 1, 2]), -1)
                began = ends - rng.choice([0, 2, 15])
                terms = running["terms"] if rng.random() < 0.8 else None
                offers.append(offer(rng.choices(sharing, k=2), began, ends, terms))
            # So does each later one, which may have no end.
            ends = day_of(running["until"]) if running["until"] else 0
            for _ in range(rng.choice([0, 0, 1, 3])):
                began = max(ends + rng.choice([-4, 1, 1, 1, 2]), 1)
                ends = began + rng.choice([0, 2, 15])
                terms = running["terms"] if rng.random() < 0.8 else None
                offers.append(offer(rng.choices(sharing, k=2), began, ends if rng.random() < 0.7 else None, terms))
    offers.append(offer(rng.sample(skus, 3) + ["DISCONTINUED"], -25, rng.choice([-1, -10])))
    offers.append(offer(rng.sample(skus, 3), 1, rng.choice([None, 3])))
    rng.shuffle(offers)
    return offers


def random_catalog(rng):
    max_packs = rng.choice([2, 5, 10])
    units = {name: rng.choice([["g", "kg"], ["ml", "l"], ["piece"], ["dose"], ["m"]])
             for name in ["Jabón de uñas", "Jabón de unas", "Ungüento"][:rng.randint(1, 3)]}
    categories = {sku: rng.choice(list(units)) for sku in "ABCDEFGH"}
    skus = list(categories)
    products = [random_product(rng, sku, name, units[name]) for sku, name in categories.items()]
    offers = random_offers(rng, skus, max_packs)
    for product in products:
        sku = product["sku"]
        product["claims"] = [(running_offer(offers, sku) or offers[0])["terms"], random_deal(rng, 3)]
        similar = [other for other in skus if categories[other] == categories[sku]]
        product["better_value_than"] = [{"sku": rng.choice(similar), "percent": rng.choice([None, 10, 90])}]
    kinds = {product["sku"]: product["claims"][0]["type"] for product in products}
    alike = [sku for sku in skus if kinds[sku] == kinds["A"]]
    catalog = {
        "date": str(TODAY), "lookback_days": rng.choice([7, 30]), "products": products, "offers": offers,
        "checkout": {"round_to": rng.choice([0.01, 0.01, 0.1, 0.5, 1]), "max_packs": max_packs,
                     "rounding": rng.choice(["nearest", "up", "down"])},
        "groups": [{"name": f"G{at}", "skus": members, "claims": [random_deal(rng, 3)]}
                   for at, members in enumerate([rng.sample(skus, size) for size in (1, 2, 3)] + [alike])],
    }
    rng.choice(products)["name"] = respelled(rng, rng.choice(products)["name"])
    # Some advertised prices are within a step or so of what the checkout charges.
    for part in rng.sample(products + catalog["groups"], 3):
        members = [Product(entry, catalog) for entry in products if entry["sku"] in part.get("skus", [part.get("sku")])]
        packs = rng.choice(members).set_size
        price = max(member.paid[packs] for member in members) + members[0].checkout.step + F(rng.randint(-1, 1), 100)
        if 0 < price <= 10_000_000:
            part["claims"].append({"type": "price", "price": float(price), "packs": packs})
    return catalog


def deal_of_packs(rng, packs):
    deals = (random_deal(rng, 5) for _ in itertools.count())
    deal = next(deal for deal in deals if "packs" in deal or set_size(deal) == packs)
    return deal | {"packs": packs} if "packs" in deal else deal


def mixing_catalog(rng):
    """A random catalog in which a range of products shares one running offer, which usually mixes."""
    catalog = random_catalog(rng)
    skus, offers = rng.sample("ABCDEFGH", rng.randint(2, 5)), catalog["offers"]
    terms = deal_of_packs(rng, min(rng.choice([2, 2, 3, 4, 5]), catalog["checkout"]["max_packs"]))
    for offer in offers:
        if offer in offers_on(offers, offer["skus"][0], 0) or rng.random() < 0.85:
            offer["skus"] = [sku for sku in offer["skus"] if sku not in skus]
        if set_size(offer["terms"]) > 1:
            offer["mix"] = rng.random() < 0.3
    offers.append({"skus": skus, "from": date_of(-5), "until": rng.choice([None, date_of(3)]),
                   "terms": terms, "mix": rng.random() < 0.95})
    if rng.random() < 0.3:  # It's renewed for some of them, or ran until a day before.
        offers.append({"skus": rng.sample(skus, 2), "from": date_of(-12), "until": date_of(rng.choice([-6, -6, -7])),
                       "terms": terms, "mix": rng.random() < 0.7})
    if rng.random() < 0.7:  # Close prices tie, and may rank differently now and before.
        usual = rng.choice([150, 6000])
        for entry in catalog["products"]:
            for change in entry["prices"] if entry["sku"] in skus else []:
                change["price"] = (usual + rng.choice([0, 0, 1, 30, 55, usual // 9])) / 100
    catalog["groups"][1:] = [{"name": "Toda", "skus": skus, "claims": [terms]},
                             {"name": "Parte", "skus": rng.sample(skus, 2), "claims": []}]
    catalog["groups"][0]["skus"] = rng.sample("ABCDEFGH", rng.randint(1, 2))
    for group in catalog["groups"]:
        packs = set_size(terms)
        group["mixed_claims"] = [terms, deal_of_packs(rng, packs), deal_of_packs(rng, rng.randint(2, 3))]
        entries = [entry for entry in catalog["products"] if entry["sku"] in group["skus"]]
        members = [Product(entry, catalog) for entry in entries]
        # The most that's true of each product alone is the likeliest to fall short on a mix.
        if (alone := strongest(members)) and set_size(alone) > 1:
            group["mixed_claims"].append(json.loads(json.dumps(alone, default=float)))
        percent = min(100 - math.ceil(100 * member.paid[packs] / (member.before[packs] or 1)) for member in members)
        if percent > 0:
            group["mixed_claims"].append({"type": "percent_off", "percent": percent, "packs": packs})
        price = max(member.paid[packs] for member in members) + members[0].checkout.step + F(rng.randint(-1, 1), 100)
        if 0 < price <= 10_000_000:
            group["mixed_claims"].append({"type": "price", "price": float(price), "packs": packs})
    if running_offer(offers, skus[0])["until"]:  # Its renewals may split the range, or stop mixing.
        for began, ends in [(4, 5), (6, rng.choice([None, 9]))][:rng.randint(0, 2)]:
            cut = rng.choice([0, 0, 1, 2])
            offers += [{"skus": part, "from": date_of(began), "until": ends and date_of(ends),
                        "terms": terms, "mix": rng.random() < 0.7} for part in (skus[:cut], skus[cut:])]
    return catalog


def offers_on(offers, sku, day):
    return [o for o in offers if sku in o["skus"] and o["from"] <= date_of(day) <= (o["until"] or "9999")]


def running_offer(offers, sku):
    return next(iter(offers_on(offers, sku, 0)), None)


def last_date_before(has_changed):
    """Walks on from today until something changes."""
    return next((date_of(day - 1) for day in range(1, HORIZON) if has_changed(day)), None)


def earliest(days):
    return min(filter(None, days), default=None)


def can_mix(offers, skus, day):
    return len(skus) > 1 and any(o.get("mix") and set(skus) <= set(o["skus"]) for o in offers_on(offers, skus[0], day))


def size_of(contents):
    scale, unit = UNITS[contents["unit"]]
    return contents["count"] * F(str(contents["amount"])) * scale, unit


def set_size(deal):
    return 2 if deal["type"] == "second_item" else deal.get("buy") or deal["packs"]


def cost_under(deal, packs, price):
    """What the deal says these packs cost, at this price for each."""
    sets, left = divmod(packs, set_size(deal))
    full = set_size(deal) * price
    return left * price + sets * {
        "percent_off": lambda: full - full * deal["percent"] / 100,
        "amount_off": lambda: max(full - pesos(deal["amount"]), 0),
        "second_item": lambda: full - price * deal["percent"] / 100,
        "buy_pay": lambda: deal["pay"] * price,
        "price": lambda: pesos(deal["price"]),
    }[deal["type"]]()


def exact_total(packs, price, terms):
    return cost_under(terms, packs, price) if terms else packs * price


class Checkout:
    def __init__(self, settings):
        self.step, self.rounding = pesos(settings["round_to"]), settings["rounding"]
        self.baskets = range(1, settings["max_packs"] + 1)

    def rounded(self, amount):
        rule = {"up": math.ceil, "down": math.floor, "nearest": lambda x: math.floor(x + F(1, 2))}
        return rule[self.rounding](amount / self.step) * self.step

    def total(self, packs, price, terms):
        return self.rounded(exact_total(packs, price, terms))


class Timeline:
    """One product's shelf price and offers, day by day."""

    def __init__(self, entry, offers):
        self.entry, self.offers = entry, offers

    def price_on(self, day):
        earlier = [(p["from"], p["price"]) for p in self.entry["prices"] if p["from"] <= date_of(day)]
        return pesos(max(earlier)[1]) if earlier else None

    def offers_on(self, day):
        return offers_on(self.offers, self.entry["sku"], day)

    def terms_on(self, day):
        return [offer["terms"] for offer in self.offers_on(day)]

    @functools.cached_property
    def unchanged_until(self):
        today = self.price_on(0), self.terms_on(0)
        return last_date_before(lambda day: (self.price_on(day), self.terms_on(day)) != today)

    def first_clash(self):
        return next((date_of(day) for day in range(1, HORIZON) if len(self.offers_on(day)) > 1), None)


class Lookback:
    """The days that a product's saving on one day is measured against. With no offer, that's just the day itself."""

    def __init__(self, timeline, terms, day, length):
        self.timeline, self.terms, self.began = timeline, terms, day
        while terms in timeline.terms_on(self.began - 1):
            self.began -= 1
        opens = self.began - length if terms else day
        self.days = list(filter(timeline.price_on, range(opens, day + 1)))
        self.has_short_history = timeline.price_on(opens) is None

    def is_running_offer(self, terms, day):
        return terms == self.terms and day >= self.began

    def sales(self):
        """Each shelf price that counts, with the terms of an offer that counts on its day, or with none."""
        is_launch = self.timeline.price_on(self.began - 1) is None
        sales = []
        for day in self.days:
            offers = [terms for terms in self.timeline.terms_on(day) if is_launch or not self.is_running_offer(terms, day)]
            for terms in [None] + offers:
                if (sale := (self.timeline.price_on(day), terms)) not in sales:
                    sales.append(sale)
        return sales

    @functools.cached_property
    def had_other_mixing_offer(self):
        return any(offer.get("mix") and not self.is_running_offer(offer["terms"], day)
                   for day in self.days for offer in self.timeline.offers_on(day))


class Product:
    """A product as it's sold on one day, and what each basket of it costs."""

    def __init__(self, entry, catalog, day=0):
        self.entry, self.catalog = entry, catalog
        self.checkout, self.timeline = Checkout(catalog["checkout"]), Timeline(entry, catalog["offers"])
        self.size, self.unit = size_of(entry["contents"])

        running = self.timeline.terms_on(day)
        assert len(running) <= 1, f"{entry['sku']} has no one price on {date_of(day)}"
        self.shelf_price, self.offer = self.timeline.price_on(day), next(iter(running), None)
        self.lookback = Lookback(self.timeline, self.offer, day, catalog["lookback_days"])

    @property
    def baskets(self):
        return self.checkout.baskets

    @property
    def set_size(self):
        return set_size(self.offer) if self.offer else 1

    @property
    def has_one_pack_offer(self):
        return bool(self.offer) and self.set_size == 1

    @functools.cached_property
    def paid(self):
        return {n: self.checkout.total(n, self.shelf_price, self.offer) for n in self.baskets}

    @functools.cached_property
    def unit_price(self):
        return {n: self.paid[n] / n / self.size for n in self.baskets}

    def lowest_in_lookback(self, total):
        sales = self.lookback.sales()
        return {n: min(total(n, *sale) for sale in sales) for n in self.baskets}

    @functools.cached_property
    def before(self):
        return self.lowest_in_lookback(self.checkout.total)

    @functools.cached_property
    def exact_before(self):
        return self.lowest_in_lookback(exact_total)

    @functools.cache
    def on(self, day):
        return Product(self.entry, self.catalog, day)

    def delivers(self, deal, n):
        saving = self.before[n] - self.paid[n]
        if deal["type"] == "amount_off":
            return saving >= pesos(deal["amount"]) * n / deal["packs"]
        return saving > 0 and self.paid[n] <= cost_under(deal, n, self.before[n] / n)

    def qualifying(self, deal):
        return [n for n in self.baskets if n % set_size(deal) == 0]

    def keeps(self, deal):
        baskets = self.qualifying(deal)
        return bool(baskets) and all(self.delivers(deal, n) for n in baskets)

    def counts_twice(self, deal):
        """Whether the deal offers a cheaper or free pack, on top of a discount that one pack gets."""
        return deal["type"] in ("second_item", "buy_pay") and self.paid[1] < self.checkout.rounded(self.shelf_price)

    def centavos_a_set(self, packs):
        return min(100 * (self.before[n] - self.paid[n]) // (n // packs) for n in self.baskets if n % packs == 0)

    def undercuts(self, other, percent):
        return self.size > other.size and all(
            mine < theirs and mine <= theirs * (100 - percent) / 100
            for mine in self.unit_price.values() for theirs in other.unit_price.values())


class Mix:
    def __init__(self, packs):
        terms, shelf = packs[0].offer, sorted(pack.shelf_price for pack in packs)
        if terms["type"] == "second_item":
            cost = sum(shelf) - shelf[0] * terms["percent"] / 100
        elif terms["type"] == "buy_pay":
            cost = sum(shelf[-terms["pay"]:])
        else:
            cost = cost_under(terms, len(packs), sum(shelf) / len(packs))
        self.packs, self.paid = packs, packs[0].checkout.rounded(cost)
        self.before = packs[0].checkout.rounded(sum(product.exact_before[n] for product, n in Counter(packs).items()))
        self.contents = " + ".join(f"{n} × {product.entry['sku']}" for product, n in Counter(packs).items())

    def delivers(self, deal):
        saving, each = self.before - self.paid, sorted(pack.before[1] for pack in self.packs)
        return saving > 0 and saving >= {
            "percent_off": lambda: self.before * deal["percent"] / 100,
            "amount_off": lambda: pesos(deal["amount"]),
            "second_item": lambda: each[0] * deal["percent"] / 100,
            "buy_pay": lambda: sum(each[:deal["buy"] - deal["pay"]]),
            "price": lambda: self.before - pesos(deal["price"]),
        }[deal["type"]]()


class Range:
    """The products of a group that can mix. None here is large enough to have too many mixes."""

    def __init__(self, members):
        self.members, self.terms, self.packs = members, members[0].offer, members[0].set_size
        self.had_other_offer = any(member.lookback.had_other_mixing_offer for member in members)
        sets = itertools.combinations_with_replacement(members, self.packs)
        self.mixes = [Mix(packs) for packs in sets if len(set(packs)) > 1]

    def keeps(self, deal):
        return all(member.keeps(deal) for member in self.members) and all(mix.delivers(deal) for mix in self.mixes)

    def strongest(self, kind):
        """The true deal of this kind that promises the most, found by bisecting them from the weakest up."""
        count, nth = {
            "percent_off": (100, lambda n: {"percent": n, "packs": self.packs}),
            "amount_off": (10**9, lambda n: {"amount": F(n, 100), "packs": self.packs}),
            "second_item": (100, lambda n: {"percent": n}),
            "buy_pay": (self.packs - 1, lambda n: {"buy": self.packs, "pay": self.packs - n}),
            "price": (10**9, lambda n: {"price": F(10**9 + 1 - n, 100), "packs": self.packs}),
        }[kind]
        n = bisect.bisect(range(1, count + 1), False, key=lambda n: not self.keeps({"type": kind} | nth(n)))
        return {"type": kind} | nth(n) if n else None

    def headline(self):
        deals = map(self.strongest, [self.terms["type"], "percent_off", "amount_off"])
        return next((deal for deal in deals if deal and deal != {"type": "second_item", "percent": 1}), None)


def read_deal(text):
    if m := re.fullmatch(r"(\d+)% de descuento(?: llevando de (\d+) en \2)?", text):
        return {"type": "percent_off", "percent": int(m[1]), "packs": int(m[2] or 1)}
    if m := re.fullmatch(r"Ahorra \$(\S+)(?: por cada (\d+))?", text):
        return {"type": "amount_off", "amount": pesos(m[1]), "packs": int(m[2] or 1)}
    if m := re.fullmatch(r"2\.ª pieza (?:(gratis)|a mitad de precio|con (\d+)% de descuento)", text):
        return {"type": "second_item", "percent": 100 if m[1] else int(m[2] or 50)}
    if m := re.fullmatch(r"(\d+)x(\d+)", text):
        return {"type": "buy_pay", "buy": int(m[1]), "pay": int(m[2])}
    m = re.fullmatch(r"(?:A solo|(\d+) por) \$(\S+)", text)
    return {"type": "price", "price": pesos(m[2]), "packs": int(m[1] or 1)}


def read_headline(text, group_name):
    m = re.fullmatch(rf"{group_name}: (.+?)( en cada producto|, en piezas del mismo producto)", text)
    assert m, f"{text!r} doesn't say which baskets it's for"
    deal = read_deal(m[1])
    # "En cada producto" would let a customer make up a set from different products.
    assert (m[2] == " en cada producto") == (set_size(deal) == 1), text
    return deal


def read_mixed(text, group_name):
    m = re.fullmatch(rf"{group_name}: (.+) al combinar (\d+) piezas(; se descuenta lo de menor precio)?", text)
    deal = read_deal(m[1])
    if deal["type"] in ("percent_off", "amount_off"):
        assert deal["packs"] == 1, text
        deal["packs"] = int(m[2])
    assert set_size(deal) == int(m[2]) and bool(m[3]) == (deal["type"] in ("second_item", "buy_pay")), text
    return deal


def read_label(report, basis):
    """Returns a label's prices and deals as the JSON gives them, and the name and percentage in each comparison."""
    prices, deals, comparisons = [], [], []
    lines = list(report["label"])
    if "valid_until" in report:
        last_line = lines.pop()
        assert last_line == valid_until_line(report), last_line
    for line in lines:
        if m := re.fullmatch(rf"(?:(\d+) por )?\$(\S+)(?: \(antes \$(\S+)\))? · \$([\d,]+\.\d+) por {basis}", line):
            prices.append({"packs": int(m[1] or 1), "total": pesos(m[2]), "unit_price": m[4].replace(",", "")}
                          | ({"before": pesos(m[3])} if m[3] else {}))
        elif m := re.fullmatch(rf"Cuesta (?:(\d+)% )?menos por {basis} que (.+)", line):
            comparisons.append((m[2], int(m[1] or 0)))
        else:
            deals.append(read_deal(line))
    return prices, deals, comparisons


def fresh_price(deal, members):
    """The lowest price that holds for the deal's packs, if the deal names one that's stale."""
    if deal["type"] != "price" or not all(member.keeps(deal) for member in members):
        return None
    dearest = max(member.paid[n] / n * deal["packs"] for member in members for n in member.qualifying(deal))
    lowest = F(max(math.ceil(100 * dearest), 1), 100)
    return deal | {"price": lowest} if pesos(deal["price"]) - lowest >= members[0].checkout.step else None


def check_finding(finding, deal, members, read, needs_full_price):
    """Checks what the digital team is told about an advertised deal."""
    assert read(finding["advertised"]) == {key: value if key == "type" else pesos(value) for key, value in deal.items()}
    if needs_full_price and (skus := [member.entry["sku"] for member in members if member.has_one_pack_offer]):
        assert finding == {"advertised": finding["advertised"], "outcome": "withdrawn", "reason": f"the offer on {skus[0]} {ONE_PACK}"}
        return
    if fresh := fresh_price(deal, members):
        assert (finding["outcome"], finding.get("reason")) == ("corrected", STALE), finding
        assert read(finding["printed"]) == fresh and all(member.keeps(fresh) for member in members)
        return
    if all(member.keeps(deal) for member in members):
        assert finding == {"advertised": finding["advertised"], "outcome": "holds", "printed": finding["advertised"]}
        return

    assert finding["outcome"] == ("corrected" if "printed" in finding else "withdrawn")
    assert "printed" not in finding or all(member.keeps(read(finding["printed"])) for member in members)
    if set_size(deal) not in members[0].baskets:
        assert finding["reason"] == "the checkout doesn't sell that many packs at once"
        return

    assert finding["reason"] == short_baskets(deal, members)[0]


def basket_text(contents, paid, before):
    saves = f"${two_places(before - paid)} ({two_places(100 - 100 * paid / before)}%)" if paid < before else "nothing"
    return f"{contents} costs ${two_places(paid)} against ${two_places(before)} before, which saves {saves}"


def short_baskets(deal, members):
    return [basket_text(f"{n} × {member.entry['sku']}", member.paid[n], member.before[n])
            for member in members for n in member.qualifying(deal) if not member.delivers(deal, n)]


def mixed_verdict(deal, mixable):
    """What's printed for a mixed claim, and the reason if it isn't kept."""
    if not mixable or set_size(deal) != mixable.packs:
        return None, f"no offer mixes these products in sets of {set_size(deal)}"
    if mixable.had_other_offer:
        return None, OTHER_OFFER
    best = mixable.strongest(deal["type"])
    if mixable.keeps(deal):
        is_stale = deal["type"] == "price" and deal["price"] - best["price"] >= mixable.members[0].checkout.step
        return (best, STALE) if is_stale else (deal, None)
    short_mixes = [basket_text(mix.contents, mix.paid, mix.before) for mix in mixable.mixes if not mix.delivers(deal)]
    return best, (short_baskets(deal, mixable.members) + short_mixes)[0]


def check_mixing(report, group, members):
    mixable = Range(members) if can_mix(members[0].catalog["offers"], group["skus"], 0) else None
    for finding, deal in zip(report["findings"][len(group["claims"]):], group.get("mixed_claims", []), strict=True):
        deal = {key: pesos(value) if key in ("amount", "price") else value for key, value in deal.items()}
        printed, reason = mixed_verdict(deal, mixable)
        assert read_mixed(finding["advertised"], group["name"]) == deal, finding
        assert (read_mixed(finding["printed"], group["name"]) if "printed" in finding else None) == printed, finding
        assert finding.get("reason") == reason, (finding, reason)
        assert finding["outcome"] == ("holds" if not reason else "corrected" if printed else "withdrawn"), finding

    said = {key: value for key, value in report.items() if "mixed" in key}
    if not mixable:
        assert not said, said
    elif mixable.had_other_offer:
        assert said == {"no_mixed_headline": OTHER_OFFER}, said
    elif deal := mixable.headline():
        assert said == {"mixed_headline": said["mixed_headline"], "mixed_deal": deal}, (said, deal)
        assert read_mixed(said["mixed_headline"], group["name"]) == deal, said
    else:
        assert said == {"no_mixed_headline": NO_MIXED_SAVING}, said


def products_called(words, products):
    """Every product that a customer could take these words to mean."""
    return [product for sku, product in products.items()
            if name_key(words) == name_key(product.entry["name"]) or words == f"{product.entry['name']} (SKU {sku})"]


def check_pack_finding(finding, percent, bigger, smaller, products, basis):
    def words(percent):
        name = smaller.entry["name"]
        sku = f" (SKU {smaller.entry['sku']})" if len(products_called(name, products)) > 1 else ""
        return f"Cuesta {f'{percent}% ' if percent else ''}menos por {basis} que {name}{sku}"

    most = next((figure for figure in range(percent, -1, -1) if bigger.undercuts(smaller, figure)), None)
    assert finding["advertised"] == words(percent)
    assert finding["outcome"] == {percent: "holds", None: "withdrawn"}.get(most, "corrected")
    assert finding.get("printed") == (None if most is None else words(most))
    if bigger.size <= smaller.size:
        assert finding["reason"] == f"{bigger.entry['sku']} holds no more than {smaller.entry['sku']}"
    elif most != percent:
        big, small = max(bigger.baskets, key=bigger.unit_price.get), min(smaller.baskets, key=smaller.unit_price.get)
        difference = {None: "no", 0: "under 1%"}.get(most, f"{most}%")
        assert finding["reason"] == (
            f"{big} × {bigger.entry['sku']} for ${two_places(bigger.paid[big])} is {difference} cheaper per unit "
            f"than {small} × {smaller.entry['sku']} for ${two_places(smaller.paid[small])}")


def valid_until_line(report):
    assert list(report)[-1] == "valid_until" and report["valid_until"] >= str(TODAY), report
    return f"Vigencia hasta el {date.fromisoformat(report['valid_until']):%d/%m/%Y}"


def days_promised(report, members):
    """The last day that a label or a banner promises, and each earlier one on which the catalog has news of
    these products. With no "Vigencia", it promises them all."""
    offers = [o for member in members for o in member.catalog["offers"] if member.entry["sku"] in o["skus"]]
    days = {day_of(part["from"]) for part in offers + [p for member in members for p in member.entry["prices"]]}
    days |= {day_of(o["until"]) + 1 for o in offers if o["until"]}
    last = day_of(report["valid_until"]) if "valid_until" in report else max(days)
    return sorted(day for day in days | {last} if 0 < day <= last)


def check_label_lasts(report, product, deals, comparisons):
    """A customer who comes later finds every total, deal and comparison true."""
    for day in days_promised(report, [product] + [other for other, _ in comparisons]):
        later = product.on(day)
        assert (later.paid, later.before) == (product.paid, product.before), (day, report)
        assert all(later.keeps(deal) for deal in deals), (day, report)
        assert all(later.undercuts(other.on(day), percent) for other, percent in comparisons), (day, report)


def printed_deals(report):
    """Each deal that a group's banner may print, and whether it's mixed."""
    texts = [report.get("headline"), report.get("mixed_headline")] + [finding.get("printed") for finding in report["findings"]]
    return [(read_mixed(text, report["name"]), True) if "al combinar" in text else (read_headline(text, report["name"]), False)
            for text in texts if text]


def check_banner_lasts(report, group, members):
    """The same goes for a group's headlines and printed claims, mixed or not."""
    for day in days_promised(report, members):
        later = [member.on(day) for member in members]
        for deal, is_mixed in printed_deals(report):
            if is_mixed:
                assert can_mix(members[0].catalog["offers"], group["skus"], day), (day, report)
                assert Range(later).keeps(deal), (day, report)
            else:
                assert all(member.keeps(deal) for member in later), (day, report)


def check_warnings(report, product):
    assert report["short_history"] == product.lookback.has_short_history
    clash_on = product.timeline.first_clash()
    assert report.get("clash_on") == clash_on, f"no warning of {clash_on} on {report['sku']}"
    assert not clash_on or list(report).index("clash_on") == list(report).index("short_history") + 1


def check_prices(prices, product):
    assert [price["packs"] for price in prices] == sorted({1, product.set_size})
    for price in prices:
        paid, before = product.paid[price["packs"]], product.before[price["packs"]]
        assert (price["total"], price.get("before")) == (paid, before if before > paid else None), price


def check_label_deals(findings, deals, product):
    for deal in deals:
        assert product.keeps(deal) and not fresh_price(deal, [product]) and not product.counts_twice(deal), deal
    for finding, deal in zip(findings, product.entry["claims"], strict=True):
        check_finding(finding, deal, [product], read_deal, set_size(deal) > 1 and deal["type"] != "price")
    if not any("printed" in finding for finding in findings):
        assert (deals or [None]) == [strongest([product], 1 if product.has_one_pack_offer else None)], deals


def check_comparisons(findings, comparisons, product, products, basis):
    for words, percent in comparisons:
        meant = products_called(words, products)
        assert meant and all(product.undercuts(other, percent) for other in meant), words
    for finding, other in zip(findings, product.entry["better_value_than"], strict=True):
        check_pack_finding(finding, other["percent"] or 0, product, products[other["sku"]], products, basis)


def label_valid_until(pack_findings, product, products):
    compared = [products[other["sku"]] for finding, other in zip(pack_findings, product.entry["better_value_than"])
                if "printed" in finding]
    return earliest(each.timeline.unchanged_until for each in [product] + compared)


def check_label(report, product, products, basis):
    prices, deals, comparisons = read_label(report, basis)
    assert report["name"] == product.entry["name"]
    assert (report["prices"], report["claims"]) == (prices, deals), "the figures differ from the text"
    assert all(finding["printed"] in report["label"] for finding in report["findings"] if "printed" in finding)

    advertised = len(product.entry["claims"])
    deal_findings, pack_findings = report["findings"][:advertised], report["findings"][advertised:]
    check_warnings(report, product)
    check_prices(prices, product)
    check_label_deals(deal_findings, deals, product)
    check_comparisons(pack_findings, comparisons, product, products, basis)
    assert report.get("valid_until") == (label_valid_until(pack_findings, product, products) if deals else None), report
    if deals:
        compared = [(other, percent) for words, percent in comparisons for other in products_called(words, products)]
        check_label_lasts(report, product, deals, compared)


def check_unit_prices(report, members):
    """Each is rounded up, they keep their true order, and fewer decimals wouldn't."""
    decimals, (size_of_basis, unit) = report["decimals"], BASES[report["basis"]]
    assert all(member.unit == unit for member in members)
    pairs = [(member.unit_price[price["packs"]] * size_of_basis, price["unit_price"])
             for label, member in zip(report["products"], members) for price in label["prices"]]
    for true_price, printed in pairs:
        assert len(printed.split(".")[1]) == decimals and 0 <= pesos(printed) - true_price < F(1, 10**decimals), printed
    assert all((a < b) == (pesos(printed_a) < pesos(printed_b)) for a, printed_a in pairs for b, printed_b in pairs)
    true_prices = {price for price, _ in pairs}
    assert decimals == 2 or len({math.ceil(price * 10 ** (decimals - 1)) for price in true_prices}) < len(true_prices)


def check_category(report, members, products):
    assert report["name"] == members[0].entry["category"]
    assert [label["sku"] for label in report["products"]] == [member.entry["sku"] for member in members]
    for label, member in zip(report["products"], members):
        check_label(label, member, products, report["basis"])
    check_unit_prices(report, members)


def share_promised(deal):
    return 100 - cost_under(deal, set_size(deal), F(100)) / set_size(deal)


def strongest(members, most_packs=None):
    """Tries the headlines that NOTES.md allows, from the strongest down."""
    def first_true(deals):
        return next((deal for deal in deals if all(member.keeps(deal) for member in members)), None)

    baskets = members[0].baskets
    enough = (n for n in baskets if all(n % member.set_size == 0 and member.centavos_a_set(n) > 0 for member in members))
    allowed = [n for n in range(1, (most_packs or next(enough, baskets[-1])) + 1) if all(member.paid[n] < member.before[n] for member in members)]
    deals = []
    kinds = {member.offer and (member.offer["type"], member.set_size) for member in members}
    if kinds == {("second_item", 2)}:
        deals += [{"type": "second_item", "percent": percent} for percent in range(2, 101)]
    if kinds == {("buy_pay", buy := members[0].set_size)}:
        deals += [{"type": "buy_pay", "buy": buy, "pay": pay} for pay in range(1, buy)]
    deals += [{"type": "percent_off", "percent": percent, "packs": n} for n in allowed for percent in range(1, 101)]
    in_pesos = [{"type": "amount_off", "amount": centavos / F(100), "packs": n} for n in allowed
                if (centavos := min(member.centavos_a_set(n) for member in members)) > 0]
    share = first_true(sorted(deals, key=share_promised, reverse=True))
    if kinds == {("amount_off", n := members[0].set_size)}:
        amount = first_true(deal for deal in in_pesos if deal["packs"] == n)
        if amount and not (share and any(member.before[n] * share["percent"] / 100 > amount["amount"] for member in members)):
            return amount
    return share or first_true(in_pesos)


def check_group(report, group, members):
    assert not any(member.counts_twice(deal) for deal, _ in printed_deals(report) for member in members), report
    findings = report["findings"][:len(group["claims"])]
    for finding, deal in zip(findings, group["claims"], strict=True):
        check_finding(finding, deal, members, lambda text: read_headline(text, group["name"]),
                      deal["type"] in ("second_item", "buy_pay"))

    deal = None
    if "headline" in report:
        deal = read_headline(report["headline"], group["name"])
        assert all(member.keeps(deal) for member in members), deal
        check_banner_lasts(report, group, members)
    assert deal or not any("printed" in finding for finding in findings), "a true claim, but no headline"
    assert report.get("deal") == deal == strongest(members), deal
    assert report["without_saving"] == [member.entry["sku"] for member in members
                                        if not deal and all(member.paid[n] >= member.before[n] for n in member.baskets)]
    mixes_on = functools.partial(can_mix, members[0].catalog["offers"], group["skus"])
    last_days = [member.timeline.unchanged_until for member in members] + [last_date_before(lambda day: mixes_on(0) and not mixes_on(day))]
    assert report.get("valid_until") == (earliest(last_days) if deal else None), report


def text_of(report):
    """The report for people, made from the one for the website, since both have to say the same."""
    def finding_lines(findings):
        for finding in findings:
            becomes = f' becomes "{finding["printed"]}"' if finding["outcome"] == "corrected" else ""
            yield f'  {finding["outcome"]}: "{finding["advertised"]}"{becomes}'
            if "reason" in finding:
                yield f"    {finding['reason']}"

    lines = [f"Labels for {report['date']}"]
    for category in report["categories"]:
        lines += ["", f"== {category['name']} =="]
        for product in category["products"]:
            lines += ["", f"{product['sku']}  {product['name']}", *(f"  | {line}" for line in product["label"])]
            lines += finding_lines(product["findings"])
            if product["short_history"]:
                lines.append("  warning: its price history doesn't cover all the days before the offer")
            if "clash_on" in product:
                lines.append(f"  warning: two offers will be running on it on {product['clash_on']}")
    lines += ["", "== Headlines =="]
    for group in report["groups"]:
        without = ", ".join(group["without_saving"])
        why_not = f"nothing is saved on {without}" if without else "no saving holds for every product"
        lines += ["", group["name"], f"  | {group['headline']}" if "headline" in group else f"  no headline: {why_not}"]
        if "mixed_headline" in group:
            lines.append(f"  | {group['mixed_headline']}")
        if "no_mixed_headline" in group:
            lines.append(f"  no mixed headline: {group['no_mixed_headline']}")
        if "valid_until" in group:
            lines.append(f"  | {valid_until_line(group)}")
        lines += finding_lines(group["findings"])
    return "\n".join(lines + ["", f"False claims: {report['false_claims']} of {report['advertised_claims']}", ""])


def run_program(catalog, *options):
    run = subprocess.run([os.environ["PROGRAM"], *options, "-"], input=json.dumps(catalog).encode(), capture_output=True)
    assert not run.stderr, run.stderr
    return run.returncode, run.stdout.decode()


def check_notice(catalog, labels):
    """Runs the catalog again as the days go by. It's accepted up to the first warning's day, and refused then."""
    def refusal_on(day):
        later = json.dumps(catalog | {"date": str(day)}).encode()
        return subprocess.run([os.environ["PROGRAM"], "-"], input=later, capture_output=True).stderr.decode()

    first = earliest(label.get("clash_on") for label in labels)
    if first:
        assert "two offers are running" in refusal_on(first), first
    for day in {offer["from"] for offer in catalog["offers"]}:
        assert not str(TODAY) < day < (first or "9999") or not refusal_on(day), f"it's refused on {day} without notice"


def labels_in(report):
    return [label for category in report["categories"] for label in category["products"]]


def findings_in(report):
    return [finding for part in labels_in(report) + report["groups"] for finding in part["findings"]]


def check_tally(report, exit_code):
    outcomes = [finding["outcome"] for finding in findings_in(report)]
    assert report["advertised_claims"] == len(outcomes)
    assert report["false_claims"] == len(outcomes) - outcomes.count("holds")
    assert exit_code == (report["false_claims"] > 0)


def checked_report(catalog, products):
    """Runs the program, checks all that it says, and returns its JSON report."""
    exit_code, output = run_program(catalog, "--json")
    report = json.loads(output, parse_float=F)
    assert run_program(catalog) == (exit_code, text_of(report))
    assert report["date"] == catalog["date"]

    categories = {}
    for product in products.values():
        categories.setdefault(name_key(product.entry["category"]), []).append(product)
    for category_report, members in zip(report["categories"], categories.values(), strict=True):
        check_category(category_report, members, products)

    for group_report, group in zip(report["groups"], catalog["groups"], strict=True):
        members = [products[sku] for sku in group["skus"]]
        check_group(group_report, group, members)
        check_mixing(group_report, group, members)

    check_notice(catalog, labels_in(report))
    check_tally(report, exit_code)
    return report


class Coverage:
    """Counts the cases that the catalogs reach, so that no check passes only for want of one."""

    def __init__(self):
        self.outcomes, self.reasons, self.last_days = Counter(), Counter(), Counter()
        self.headlines, self.mixed_headlines = Counter(), Counter()

    def add_finding(self, finding):
        reason = finding.get("reason", "")
        self.outcomes[finding["outcome"]] += 1
        self.reasons["stale"] += reason == STALE
        self.reasons["one pack"] += reason.endswith(ONE_PACK)
        self.reasons["short mix"] += " + " in reason

    def add_label(self, label, product):
        last = product.timeline.unchanged_until
        self.last_days["smaller pack changes"] += label.get("valid_until") not in (None, last)
        self.last_days["clash"] += "clash_on" in label
        offer = running_offer(product.catalog["offers"], label["sku"])
        if offer and last != offer["until"]:
            self.last_days["made endless" if not last else "extended" if last > (offer["until"] or "9999") else "cut short"] += 1

    def add_banner(self, banner, members):
        last = earliest(member.timeline.unchanged_until for member in members)
        self.last_days["dated group"] += "valid_until" in banner
        self.last_days["stops mixing"] += banner.get("valid_until") not in (None, last)
        self.headlines[banner["deal"]["type"] if "deal" in banner else "no headline"] += 1
        if deal := banner.get("mixed_deal"):
            self.mixed_headlines[deal["type"] if deal["type"] == members[0].offer["type"] else f"{deal['type']} instead"] += 1
        elif reason := banner.get("no_mixed_headline"):
            self.mixed_headlines[reason] += 1

    def add(self, report, catalog, products):
        for finding in findings_in(report):
            self.add_finding(finding)
        for label in labels_in(report):
            self.add_label(label, products[label["sku"]])
        for banner, group in zip(report["groups"], catalog["groups"]):
            self.add_banner(banner, [products[sku] for sku in group["skus"]])


def check_seeds(make_catalog, count):
    coverage = Coverage()
    for seed in range(count):
        try:
            catalog = make_catalog(random.Random(seed))
            products = {entry["sku"]: Product(entry, catalog) for entry in catalog["products"]}
            coverage.add(checked_report(catalog, products), catalog, products)
        except Exception:
            print(f"seed {seed} of {make_catalog.__name__} failed")
            raise
    return coverage


def check_reached(counter, cases, more_than):
    counts = {case: counter[case] for case in cases}
    assert min(counts.values()) > more_than, counts
    print(counts)


def main():
    kinds = ["percent_off", "amount_off", "second_item", "buy_pay"]

    plain = check_seeds(random_catalog, 500)
    check_reached(plain.outcomes, ["holds", "corrected", "withdrawn"], more_than=1000)
    check_reached(plain.reasons, ["stale", "one pack"], more_than=200)
    check_reached(plain.headlines, kinds + ["no headline"], more_than=20)
    check_reached(plain.last_days, ["extended", "made endless", "cut short", "dated group", "smaller pack changes", "clash"],
                  more_than=50)

    mixing = check_seeds(mixing_catalog, 300)
    check_reached(mixing.mixed_headlines, kinds + ["price", "percent_off instead", "amount_off instead", OTHER_OFFER, NO_MIXED_SAVING],
                  more_than=5)
    check_reached(mixing.reasons, ["short mix"], more_than=5)
    check_reached(mixing.last_days, ["stops mixing"], more_than=5)


if __name__ == "__main__":
    main()
