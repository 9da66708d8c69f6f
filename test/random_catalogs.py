"""Makes the catalogs that model.py checks."""
import itertools
import json
import math
import unicodedata
from fractions import Fraction as F

from slow_model import Product, TODAY, date_of, day_of, offers_on, running_offer, set_size, strongest, without_accents


def respelled(rng, name):
    name = rng.choice([name, without_accents(name), unicodedata.normalize("NFD", name)])
    return rng.choice([name, name.upper()])


def random_deal(rng, most_packs):
    packs, buy = min(rng.choice([1, 1, 2, 3]), most_packs), rng.randint(2, most_packs)
    amount = rng.randint(1, rng.choice([60, 9000, 9000])) / 100
    return rng.choice([
        {"type": "percent_off", "percent": rng.choice([1, 15, 25, 33, 50, 100]), "packs": packs},
        {"type": "amount_off", "amount": amount, "packs": packs},
        {"type": "second_item", "percent": rng.choice([1, 2, 30, 50, 100])},
        {"type": "buy_pay", "buy": buy, "pay": rng.randint(1, buy - 1)},
        {"type": "price", "price": amount, "packs": packs},
    ])


def random_product(rng, sku, category, units):
    usual = rng.choice([50, 1003, 8999, rng.randint(20, 30000), rng.randint(1, 900_000_000)])
    ages = rng.sample(range(-5, 60), rng.randint(0, 3)) + [rng.choice([60, 400])]
    if rng.random() < 0.1:  # A new product, whose history may start inside the window.
        ages = [rng.randint(0, 40)]
    rng.shuffle(ages)
    return {
        "sku": sku, "name": f"Loción {sku}", "category": respelled(rng, rng.choice([category, f" {category} "])),
        "contents": {"count": rng.randint(1, 3), "amount": rng.choice([0.125, 1, 7, 10, 399]), "unit": rng.choice(units)},
        "prices": [{"from": date_of(-age), "price": (usual + rng.choice([0, 0, 1, usual // 9])) / 100} for age in ages],
    }


def random_offers(rng, skus, max_packs):
    """Most products get one running offer, which they may share, among others that aren't running."""
    def offer(skus, began, ends, terms=None):
        return {"skus": skus, "from": date_of(began), "until": ends if ends is None else date_of(ends),
                "terms": terms or random_deal(rng, min(3, max_packs))}

    offers, left = [], rng.sample(skus, len(skus))
    while left:
        size = rng.choice([1, 1, 2, 3])
        sharing, left = left[:size], left[size:]
        if rng.random() < 0.9:
            began = -rng.choice([0, rng.randint(1, 20)])
            offers.append(running := offer(sharing, began, rng.choice([None, 0, 3])))
            # Each earlier offer overlaps the next, leads straight into it, or leaves a day's gap.
            for _ in range(rng.choice([0, 0, 1, 3])):
                ends = min(began - rng.choice([-4, 1, 1, 1, 2]), -1)
                began = ends - rng.choice([0, 2, 15])
                terms = running["terms"] if rng.random() < 0.8 else None
                offers.append(offer(rng.choices(sharing, k=2), began, ends, terms))
            # So does each later one, which may have no end.
            ends = day_of(running["until"]) if running["until"] else 0
            for _ in range(rng.choice([0, 0, 1, 3])):
                began = max(ends + rng.choice([-4, 1, 1, 1, 2]), 1)
                ends = began + rng.choice([0, 2, 15])
                terms = running["terms"] if rng.random() < 0.8 else None
                offers.append(offer(rng.choices(sharing, k=2), began, ends if rng.random() < 0.7 else None, terms))
    offers.append(offer(rng.sample(skus, 3) + ["DISCONTINUED"], -25, rng.choice([-1, -10])))
    offers.append(offer(rng.sample(skus, 3), 1, rng.choice([None, 3])))
    rng.shuffle(offers)
    return offers


def random_catalog(rng):
    max_packs = rng.choice([2, 5, 10])
    units = {name: rng.choice([["g", "kg"], ["ml", "l"], ["piece"], ["dose"], ["m"]])
             for name in ["Jabón de uñas", "Jabón de unas", "Ungüento"][:rng.randint(1, 3)]}
    categories = {sku: rng.choice(list(units)) for sku in "ABCDEFGH"}
    skus = list(categories)
    products = [random_product(rng, sku, name, units[name]) for sku, name in categories.items()]
    offers = random_offers(rng, skus, max_packs)
    for product in products:
        sku = product["sku"]
        product["claims"] = [(running_offer(offers, sku) or offers[0])["terms"], random_deal(rng, 3)]
        similar = [other for other in skus if categories[other] == categories[sku]]
        product["better_value_than"] = [{"sku": rng.choice(similar), "percent": rng.choice([None, 10, 90])}]
    kinds = {product["sku"]: product["claims"][0]["type"] for product in products}
    alike = [sku for sku in skus if kinds[sku] == kinds["A"]]
    catalog = {
        "date": str(TODAY), "lookback_days": rng.choice([7, 30]), "products": products, "offers": offers,
        "checkout": {"round_to": rng.choice([0.01, 0.01, 0.1, 0.5, 1]), "max_packs": max_packs,
                     "rounding": rng.choice(["nearest", "up", "down"])},
        "groups": [{"name": f"G{at}", "skus": members, "claims": [random_deal(rng, 3)]}
                   for at, members in enumerate([rng.sample(skus, size) for size in (1, 2, 3)] + [alike])],
    }
    rng.choice(products)["name"] = respelled(rng, rng.choice(products)["name"])
    # Some advertised prices are within a step or so of what the checkout charges.
    for part in rng.sample(products + catalog["groups"], 3):
        members = [Product(entry, catalog) for entry in products if entry["sku"] in part.get("skus", [part.get("sku")])]
        packs = rng.choice(members).set_size
        price = max(member.paid[packs] for member in members) + members[0].checkout.step + F(rng.randint(-1, 1), 100)
        if 0 < price <= 10_000_000:
            part["claims"].append({"type": "price", "price": float(price), "packs": packs})
    return catalog


def deal_of_packs(rng, packs):
    deals = (random_deal(rng, 5) for _ in itertools.count())
    deal = next(deal for deal in deals if "packs" in deal or set_size(deal) == packs)
    return deal | {"packs": packs} if "packs" in deal else deal


def mixing_catalog(rng):
    """A random catalog in which a range of products shares one running offer, which usually mixes."""
    catalog = random_catalog(rng)
    skus, offers = rng.sample("ABCDEFGH", rng.randint(2, 5)), catalog["offers"]
    terms = deal_of_packs(rng, min(rng.choice([2, 2, 3, 4, 5]), catalog["checkout"]["max_packs"]))
    for offer in offers:
        if offer in offers_on(offers, offer["skus"][0], 0) or rng.random() < 0.85:
            offer["skus"] = [sku for sku in offer["skus"] if sku not in skus]
        if set_size(offer["terms"]) > 1:
            offer["mix"] = rng.random() < 0.3
    offers.append({"skus": skus, "from": date_of(-5), "until": rng.choice([None, date_of(3)]),
                   "terms": terms, "mix": rng.random() < 0.95})
    if rng.random() < 0.3:  # It's renewed for some of them, or ran until a day before.
        offers.append({"skus": rng.sample(skus, 2), "from": date_of(-12), "until": date_of(rng.choice([-6, -6, -7])),
                       "terms": terms, "mix": rng.random() < 0.7})
    if rng.random() < 0.7:  # Close prices tie, and may rank differently now and before.
        usual = rng.choice([150, 6000])
        for entry in catalog["products"]:
            for change in entry["prices"] if entry["sku"] in skus else []:
                change["price"] = (usual + rng.choice([0, 0, 1, 30, 55, usual // 9])) / 100
    catalog["groups"][1:] = [{"name": "Toda", "skus": skus, "claims": [terms]},
                             {"name": "Parte", "skus": rng.sample(skus, 2), "claims": []}]
    catalog["groups"][0]["skus"] = rng.sample("ABCDEFGH", rng.randint(1, 2))
    for group in catalog["groups"]:
        packs = set_size(terms)
        group["mixed_claims"] = [terms, deal_of_packs(rng, packs), deal_of_packs(rng, rng.randint(2, 3))]
        entries = [entry for entry in catalog["products"] if entry["sku"] in group["skus"]]
        members = [Product(entry, catalog) for entry in entries]
        # The most that's true of each product alone is the likeliest to fall short on a mix.
        if (alone := strongest(members)) and set_size(alone) > 1:
            group["mixed_claims"].append(json.loads(json.dumps(alone, default=float)))
        percent = min(100 - math.ceil(100 * member.paid[packs] / (member.before[packs] or 1)) for member in members)
        if percent > 0:
            group["mixed_claims"].append({"type": "percent_off", "percent": percent, "packs": packs})
        price = max(member.paid[packs] for member in members) + members[0].checkout.step + F(rng.randint(-1, 1), 100)
        if 0 < price <= 10_000_000:
            group["mixed_claims"].append({"type": "price", "price": float(price), "packs": packs})
    if running_offer(offers, skus[0])["until"]:  # Its renewals may split the range, or stop mixing.
        for began, ends in [(4, 5), (6, rng.choice([None, 9]))][:rng.randint(0, 2)]:
            cut = rng.choice([0, 0, 1, 2])
            offers += [{"skus": part, "from": date_of(began), "until": ends and date_of(ends),
                        "terms": terms, "mix": rng.random() < 0.7} for part in (skus[:cut], skus[cut:])]
    return catalog
