"""A slow model of the checkout and of what's true of it, in exact fractions and a day at a time. It shares
nothing with the program."""
import bisect
import functools
import itertools
import math
import unicodedata
from collections import Counter
from datetime import date, timedelta
from fractions import Fraction as F

TODAY = date(2027, 1, 7)
HORIZON = 75  # Every date in the random catalogs is fewer days ahead than this.
# What each unit of the catalog comes to in a common unit.
UNITS = {"g": (1, "g"), "kg": (1000, "g"), "ml": (1, "ml"), "l": (1000, "ml"),
         "m": (1, "m"), "piece": (1, "piece"), "dose": (1, "dose")}


@functools.cache
def date_of(day):
    """Days always count forward: 0 is today, 1 is tomorrow and -1 is yesterday."""
    return str(TODAY + timedelta(day))


def day_of(text):
    return (date.fromisoformat(text) - TODAY).days


def last_date_before(has_changed):
    """Walks on from today until something changes."""
    return next((date_of(day - 1) for day in range(1, HORIZON) if has_changed(day)), None)


def earliest(days):
    return min(filter(None, days), default=None)


@functools.cache
def pesos(value):
    return F(str(value).replace(",", ""))


def without_accents(name):
    return unicodedata.normalize("NFC", name).translate(str.maketrans("áéíóúüÁÉÍÓÚÜ", "aeiouuAEIOUU"))


def name_key(name):
    return without_accents(name).strip().lower()


def size_of(contents):
    scale, unit = UNITS[contents["unit"]]
    return contents["count"] * F(str(contents["amount"])) * scale, unit


def offers_on(offers, sku, day):
    return [o for o in offers if sku in o["skus"] and o["from"] <= date_of(day) <= (o["until"] or "9999")]


def running_offer(offers, sku):
    return next(iter(offers_on(offers, sku, 0)), None)


def can_mix(offers, skus, day):
    return len(skus) > 1 and any(o.get("mix") and set(skus) <= set(o["skus"]) for o in offers_on(offers, skus[0], day))


def set_size(deal):
    return 2 if deal["type"] == "second_item" else deal.get("buy") or deal["packs"]


def cost_under(deal, packs, price):
    """What the deal says these packs cost, at this price for each."""
    sets, left = divmod(packs, set_size(deal))
    full = set_size(deal) * price
    return left * price + sets * {
        "percent_off": lambda: full - full * deal["percent"] / 100,
        "amount_off": lambda: max(full - pesos(deal["amount"]), 0),
        "second_item": lambda: full - price * deal["percent"] / 100,
        "buy_pay": lambda: deal["pay"] * price,
        "price": lambda: pesos(deal["price"]),
    }[deal["type"]]()


def exact_total(packs, price, terms):
    return cost_under(terms, packs, price) if terms else packs * price


class Checkout:
    def __init__(self, settings):
        self.step, self.rounding = pesos(settings["round_to"]), settings["rounding"]
        self.baskets = range(1, settings["max_packs"] + 1)

    def rounded(self, amount):
        rule = {"up": math.ceil, "down": math.floor, "nearest": lambda x: math.floor(x + F(1, 2))}
        return rule[self.rounding](amount / self.step) * self.step

    def total(self, packs, price, terms):
        return self.rounded(exact_total(packs, price, terms))


class Timeline:
    """One product's shelf price and offers, day by day."""

    def __init__(self, entry, offers):
        self.entry, self.offers = entry, offers

    def price_on(self, day):
        earlier = [(p["from"], p["price"]) for p in self.entry["prices"] if p["from"] <= date_of(day)]
        return pesos(max(earlier)[1]) if earlier else None

    def offers_on(self, day):
        return offers_on(self.offers, self.entry["sku"], day)

    def terms_on(self, day):
        return [offer["terms"] for offer in self.offers_on(day)]

    @functools.cached_property
    def unchanged_until(self):
        today = self.price_on(0), self.terms_on(0)
        return last_date_before(lambda day: (self.price_on(day), self.terms_on(day)) != today)

    def first_clash(self):
        return next((date_of(day) for day in range(1, HORIZON) if len(self.offers_on(day)) > 1), None)


class Lookback:
    """The days that a product's saving on one day is measured against. With no offer, that's just the day itself."""

    def __init__(self, timeline, terms, day, length):
        self.timeline, self.terms, self.began = timeline, terms, day
        while terms in timeline.terms_on(self.began - 1):
            self.began -= 1
        opens = self.began - length if terms else day
        self.days = list(filter(timeline.price_on, range(opens, day + 1)))
        self.has_short_history = timeline.price_on(opens) is None

    def is_running_offer(self, terms, day):
        return terms == self.terms and day >= self.began

    def sales(self):
        """Each shelf price that counts, with the terms of an offer that counts on its day, or with none."""
        is_launch = self.timeline.price_on(self.began - 1) is None
        sales = []
        for day in self.days:
            offers = [terms for terms in self.timeline.terms_on(day) if is_launch or not self.is_running_offer(terms, day)]
            for terms in [None] + offers:
                if (sale := (self.timeline.price_on(day), terms)) not in sales:
                    sales.append(sale)
        return sales

    @functools.cached_property
    def had_other_mixing_offer(self):
        return any(offer.get("mix") and not self.is_running_offer(offer["terms"], day)
                   for day in self.days for offer in self.timeline.offers_on(day))


class Product:
    """A product as it's sold on one day, and what each basket of it costs."""

    def __init__(self, entry, catalog, day=0):
        self.entry, self.catalog = entry, catalog
        self.checkout, self.timeline = Checkout(catalog["checkout"]), Timeline(entry, catalog["offers"])
        self.size, self.unit = size_of(entry["contents"])

        running = self.timeline.terms_on(day)
        assert len(running) <= 1, f"{entry['sku']} has no one price on {date_of(day)}"
        self.shelf_price, self.offer = self.timeline.price_on(day), next(iter(running), None)
        self.lookback = Lookback(self.timeline, self.offer, day, catalog["lookback_days"])

    @property
    def baskets(self):
        return self.checkout.baskets

    @property
    def set_size(self):
        return set_size(self.offer) if self.offer else 1

    @property
    def has_one_pack_offer(self):
        return bool(self.offer) and self.set_size == 1

    @functools.cached_property
    def paid(self):
        return {n: self.checkout.total(n, self.shelf_price, self.offer) for n in self.baskets}

    @functools.cached_property
    def unit_price(self):
        return {n: self.paid[n] / n / self.size for n in self.baskets}

    def lowest_in_lookback(self, total):
        sales = self.lookback.sales()
        return {n: min(total(n, *sale) for sale in sales) for n in self.baskets}

    @functools.cached_property
    def before(self):
        return self.lowest_in_lookback(self.checkout.total)

    @functools.cached_property
    def exact_before(self):
        return self.lowest_in_lookback(exact_total)

    @functools.cache
    def on(self, day):
        return Product(self.entry, self.catalog, day)

    def delivers(self, deal, n):
        saving = self.before[n] - self.paid[n]
        if deal["type"] == "amount_off":
            return saving >= pesos(deal["amount"]) * n / deal["packs"]
        return saving > 0 and self.paid[n] <= cost_under(deal, n, self.before[n] / n)

    def qualifying(self, deal):
        return [n for n in self.baskets if n % set_size(deal) == 0]

    def keeps(self, deal):
        baskets = self.qualifying(deal)
        return bool(baskets) and all(self.delivers(deal, n) for n in baskets)

    def counts_twice(self, deal):
        """Whether the deal offers a cheaper or free pack, on top of a discount that one pack gets."""
        return deal["type"] in ("second_item", "buy_pay") and self.paid[1] < self.checkout.rounded(self.shelf_price)

    def centavos_a_set(self, packs):
        return min(100 * (self.before[n] - self.paid[n]) // (n // packs) for n in self.baskets if n % packs == 0)

    def undercuts(self, other, percent):
        return self.size > other.size and all(
            mine < theirs and mine <= theirs * (100 - percent) / 100
            for mine in self.unit_price.values() for theirs in other.unit_price.values())


class Mix:
    def __init__(self, packs):
        terms, shelf = packs[0].offer, sorted(pack.shelf_price for pack in packs)
        if terms["type"] == "second_item":
            cost = sum(shelf) - shelf[0] * terms["percent"] / 100
        elif terms["type"] == "buy_pay":
            cost = sum(shelf[-terms["pay"]:])
        else:
            cost = cost_under(terms, len(packs), sum(shelf) / len(packs))
        self.packs, self.paid = packs, packs[0].checkout.rounded(cost)
        self.before = packs[0].checkout.rounded(sum(product.exact_before[n] for product, n in Counter(packs).items()))
        self.contents = " + ".join(f"{n} × {product.entry['sku']}" for product, n in Counter(packs).items())

    def delivers(self, deal):
        saving, each = self.before - self.paid, sorted(pack.before[1] for pack in self.packs)
        return saving > 0 and saving >= {
            "percent_off": lambda: self.before * deal["percent"] / 100,
            "amount_off": lambda: pesos(deal["amount"]),
            "second_item": lambda: each[0] * deal["percent"] / 100,
            "buy_pay": lambda: sum(each[:deal["buy"] - deal["pay"]]),
            "price": lambda: self.before - pesos(deal["price"]),
        }[deal["type"]]()


class Range:
    """The products of a group that can mix. None here is large enough to have too many mixes."""

    def __init__(self, members):
        self.members, self.terms, self.packs = members, members[0].offer, members[0].set_size
        self.had_other_offer = any(member.lookback.had_other_mixing_offer for member in members)
        sets = itertools.combinations_with_replacement(members, self.packs)
        self.mixes = [Mix(packs) for packs in sets if len(set(packs)) > 1]

    def keeps(self, deal):
        return all(member.keeps(deal) for member in self.members) and all(mix.delivers(deal) for mix in self.mixes)

    def strongest(self, kind):
        """The true deal of this kind that promises the most, found by bisecting them from the weakest up."""
        count, nth = {
            "percent_off": (100, lambda n: {"percent": n, "packs": self.packs}),
            "amount_off": (10**9, lambda n: {"amount": F(n, 100), "packs": self.packs}),
            "second_item": (100, lambda n: {"percent": n}),
            "buy_pay": (self.packs - 1, lambda n: {"buy": self.packs, "pay": self.packs - n}),
            "price": (10**9, lambda n: {"price": F(10**9 + 1 - n, 100), "packs": self.packs}),
        }[kind]
        n = bisect.bisect(range(1, count + 1), False, key=lambda n: not self.keeps({"type": kind} | nth(n)))
        return {"type": kind} | nth(n) if n else None

    def headline(self):
        deals = map(self.strongest, [self.terms["type"], "percent_off", "amount_off"])
        return next((deal for deal in deals if deal and deal != {"type": "second_item", "percent": 1}), None)


def fresh_price(deal, members):
    """The lowest price that holds for the deal's packs, if the deal names one that's stale."""
    if deal["type"] != "price" or not all(member.keeps(deal) for member in members):
        return None
    dearest = max(member.paid[n] / n * deal["packs"] for member in members for n in member.qualifying(deal))
    lowest = F(max(math.ceil(100 * dearest), 1), 100)
    return deal | {"price": lowest} if pesos(deal["price"]) - lowest >= members[0].checkout.step else None


def share_promised(deal):
    return 100 - cost_under(deal, set_size(deal), F(100)) / set_size(deal)


def strongest(members, most_packs=None):
    """Tries the headlines that NOTES.md allows, from the strongest down."""
    def first_true(deals):
        return next((deal for deal in deals if all(member.keeps(deal) for member in members)), None)

    baskets = members[0].baskets
    enough = (n for n in baskets if all(n % member.set_size == 0 and member.centavos_a_set(n) > 0 for member in members))
    allowed = [n for n in range(1, (most_packs or next(enough, baskets[-1])) + 1) if all(member.paid[n] < member.before[n] for member in members)]
    deals = []
    kinds = {member.offer and (member.offer["type"], member.set_size) for member in members}
    if kinds == {("second_item", 2)}:
        deals += [{"type": "second_item", "percent": percent} for percent in range(2, 101)]
    if kinds == {("buy_pay", buy := members[0].set_size)}:
        deals += [{"type": "buy_pay", "buy": buy, "pay": pay} for pay in range(1, buy)]
    deals += [{"type": "percent_off", "percent": percent, "packs": n} for n in allowed for percent in range(1, 101)]
    in_pesos = [{"type": "amount_off", "amount": centavos / F(100), "packs": n} for n in allowed
                if (centavos := min(member.centavos_a_set(n) for member in members)) > 0]
    share = first_true(sorted(deals, key=share_promised, reverse=True))
    if kinds == {("amount_off", n := members[0].set_size)}:
        amount = first_true(deal for deal in in_pesos if deal["packs"] == n)
        if amount and not (share and any(member.before[n] * share["percent"] / 100 > amount["amount"] for member in members)):
            return amount
    return share or first_true(in_pesos)
