#!/usr/bin/env python3
"""Runs the built program on random catalogs, from fixed seeds, and checks all that it says against the slow model."""
import functools
import json
import math
import os
import random
import subprocess
from collections import Counter
from fractions import Fraction as F

from random_catalogs import mixing_catalog, random_catalog
from reports import findings_in, labels_in, printed_deals, read_deal, read_headline, read_label, read_mixed, text_of
from slow_model import (Product, Range, TODAY, can_mix, day_of, earliest, fresh_price, last_date_before, name_key,
                        pesos, running_offer, set_size, strongest)

STALE = "the checkout charges less than that"
ONE_PACK = "is for one pack"
OTHER_OFFER = "another mixing offer ran in the lookback"
NO_MIXED_SAVING = "no saving holds for every mix"
# What each basis that a label may print comes to in the model's units.
BASES = {"100 g": (100, "g"), "100 ml": (100, "ml"), "metro": (1, "m"), "pieza": (1, "piece"), "dosis": (1, "dose")}


def two_places(amount):
    whole, hundredths = divmod(math.floor(amount * 100), 100)
    return f"{whole:,}.{hundredths:02}"


def check_finding(finding, deal, members, read, needs_full_price):
    """Checks what the digital team is told about an advertised deal."""
    assert read(finding["advertised"]) == {key: value if key == "type" else pesos(value) for key, value in deal.items()}
    if needs_full_price and (skus := [member.entry["sku"] for member in members if member.has_one_pack_offer]):
        assert finding == {"advertised": finding["advertised"], "outcome": "withdrawn", "reason": f"the offer on {skus[0]} {ONE_PACK}"}
        return
    if fresh := fresh_price(deal, members):
        assert (finding["outcome"], finding.get("reason")) == ("corrected", STALE), finding
        assert read(finding["printed"]) == fresh and all(member.keeps(fresh) for member in members)
        return
    if all(member.keeps(deal) for member in members):
        assert finding == {"advertised": finding["advertised"], "outcome": "holds", "printed": finding["advertised"]}
        return

    assert finding["outcome"] == ("corrected" if "printed" in finding else "withdrawn")
    assert "printed" not in finding or all(member.keeps(read(finding["printed"])) for member in members)
    if set_size(deal) not in members[0].baskets:
        assert finding["reason"] == "the checkout doesn't sell that many packs at once"
        return

    assert finding["reason"] == short_baskets(deal, members)[0]


def basket_text(contents, paid, before):
    saves = f"${two_places(before - paid)} ({two_places(100 - 100 * paid / before)}%)" if paid < before else "nothing"
    return f"{contents} costs ${two_places(paid)} against ${two_places(before)} before, which saves {saves}"


def short_baskets(deal, members):
    return [basket_text(f"{n} × {member.entry['sku']}", member.paid[n], member.before[n])
            for member in members for n in member.qualifying(deal) if not member.delivers(deal, n)]


def mixed_verdict(deal, mixable):
    """What's printed for a mixed claim, and the reason if it isn't kept."""
    if not mixable or set_size(deal) != mixable.packs:
        return None, f"no offer mixes these products in sets of {set_size(deal)}"
    if mixable.had_other_offer:
        return None, OTHER_OFFER
    best = mixable.strongest(deal["type"])
    if mixable.keeps(deal):
        is_stale = deal["type"] == "price" and deal["price"] - best["price"] >= mixable.members[0].checkout.step
        return (best, STALE) if is_stale else (deal, None)
    short_mixes = [basket_text(mix.contents, mix.paid, mix.before) for mix in mixable.mixes if not mix.delivers(deal)]
    return best, (short_baskets(deal, mixable.members) + short_mixes)[0]


def check_mixing(report, group, members):
    mixable = Range(members) if can_mix(members[0].catalog["offers"], group["skus"], 0) else None
    for finding, deal in zip(report["findings"][len(group["claims"]):], group.get("mixed_claims", []), strict=True):
        deal = {key: pesos(value) if key in ("amount", "price") else value for key, value in deal.items()}
        printed, reason = mixed_verdict(deal, mixable)
        assert read_mixed(finding["advertised"], group["name"]) == deal, finding
        assert (read_mixed(finding["printed"], group["name"]) if "printed" in finding else None) == printed, finding
        assert finding.get("reason") == reason, (finding, reason)
        assert finding["outcome"] == ("holds" if not reason else "corrected" if printed else "withdrawn"), finding

    said = {key: value for key, value in report.items() if "mixed" in key}
    if not mixable:
        assert not said, said
    elif mixable.had_other_offer:
        assert said == {"no_mixed_headline": OTHER_OFFER}, said
    elif deal := mixable.headline():
        assert said == {"mixed_headline": said["mixed_headline"], "mixed_deal": deal}, (said, deal)
        assert read_mixed(said["mixed_headline"], group["name"]) == deal, said
    else:
        assert said == {"no_mixed_headline": NO_MIXED_SAVING}, said


def products_called(words, products):
    """Every product that a customer could take these words to mean."""
    return [product for sku, product in products.items()
            if name_key(words) == name_key(product.entry["name"]) or words == f"{product.entry['name']} (SKU {sku})"]


def check_pack_finding(finding, percent, bigger, smaller, products, basis):
    def words(percent):
        name = smaller.entry["name"]
        sku = f" (SKU {smaller.entry['sku']})" if len(products_called(name, products)) > 1 else ""
        return f"Cuesta {f'{percent}% ' if percent else ''}menos por {basis} que {name}{sku}"

    most = next((figure for figure in range(percent, -1, -1) if bigger.undercuts(smaller, figure)), None)
    assert finding["advertised"] == words(percent)
    assert finding["outcome"] == {percent: "holds", None: "withdrawn"}.get(most, "corrected")
    assert finding.get("printed") == (None if most is None else words(most))
    if bigger.size <= smaller.size:
        assert finding["reason"] == f"{bigger.entry['sku']} holds no more than {smaller.entry['sku']}"
    elif most != percent:
        big, small = max(bigger.baskets, key=bigger.unit_price.get), min(smaller.baskets, key=smaller.unit_price.get)
        difference = {None: "no", 0: "under 1%"}.get(most, f"{most}%")
        assert finding["reason"] == (
            f"{big} × {bigger.entry['sku']} for ${two_places(bigger.paid[big])} is {difference} cheaper per unit "
            f"than {small} × {smaller.entry['sku']} for ${two_places(smaller.paid[small])}")


def days_promised(report, members):
    """The last day that a label or a banner promises, and each earlier one on which the catalog has news of
    these products. With no "Vigencia", it promises them all."""
    offers = [o for member in members for o in member.catalog["offers"] if member.entry["sku"] in o["skus"]]
    days = {day_of(part["from"]) for part in offers + [p for member in members for p in member.entry["prices"]]}
    days |= {day_of(o["until"]) + 1 for o in offers if o["until"]}
    last = day_of(report["valid_until"]) if "valid_until" in report else max(days)
    return sorted(day for day in days | {last} if 0 < day <= last)


def check_label_lasts(report, product, deals, comparisons):
    """A customer who comes later finds every total, deal and comparison true."""
    for day in days_promised(report, [product] + [other for other, _ in comparisons]):
        later = product.on(day)
        assert (later.paid, later.before) == (product.paid, product.before), (day, report)
        assert all(later.keeps(deal) for deal in deals), (day, report)
        assert all(later.undercuts(other.on(day), percent) for other, percent in comparisons), (day, report)


def check_banner_lasts(report, group, members):
    """The same goes for a group's headlines and printed claims, mixed or not."""
    for day in days_promised(report, members):
        later = [member.on(day) for member in members]
        for deal, is_mixed in printed_deals(report):
            if is_mixed:
                assert can_mix(members[0].catalog["offers"], group["skus"], day), (day, report)
                assert Range(later).keeps(deal), (day, report)
            else:
                assert all(member.keeps(deal) for member in later), (day, report)


def check_warnings(report, product):
    assert report["short_history"] == product.lookback.has_short_history
    clash_on = product.timeline.first_clash()
    assert report.get("clash_on") == clash_on, f"no warning of {clash_on} on {report['sku']}"
    assert not clash_on or list(report).index("clash_on") == list(report).index("short_history") + 1


def check_prices(prices, product):
    assert [price["packs"] for price in prices] == sorted({1, product.set_size})
    for price in prices:
        paid, before = product.paid[price["packs"]], product.before[price["packs"]]
        assert (price["total"], price.get("before")) == (paid, before if before > paid else None), price


def check_label_deals(findings, deals, product):
    for deal in deals:
        assert product.keeps(deal) and not fresh_price(deal, [product]) and not product.counts_twice(deal), deal
    for finding, deal in zip(findings, product.entry["claims"], strict=True):
        check_finding(finding, deal, [product], read_deal, set_size(deal) > 1 and deal["type"] != "price")
    if not any("printed" in finding for finding in findings):
        assert (deals or [None]) == [strongest([product], 1 if product.has_one_pack_offer else None)], deals


def check_comparisons(findings, comparisons, product, products, basis):
    for words, percent in comparisons:
        meant = products_called(words, products)
        assert meant and all(product.undercuts(other, percent) for other in meant), words
    for finding, other in zip(findings, product.entry["better_value_than"], strict=True):
        check_pack_finding(finding, other["percent"] or 0, product, products[other["sku"]], products, basis)


def label_valid_until(pack_findings, product, products):
    compared = [products[other["sku"]] for finding, other in zip(pack_findings, product.entry["better_value_than"])
                if "printed" in finding]
    return earliest(each.timeline.unchanged_until for each in [product] + compared)


def check_label(report, product, products, basis):
    prices, deals, comparisons = read_label(report, basis)
    assert report["name"] == product.entry["name"]
    assert (report["prices"], report["claims"]) == (prices, deals), "the figures differ from the text"
    assert all(finding["printed"] in report["label"] for finding in report["findings"] if "printed" in finding)

    advertised = len(product.entry["claims"])
    deal_findings, pack_findings = report["findings"][:advertised], report["findings"][advertised:]
    check_warnings(report, product)
    check_prices(prices, product)
    check_label_deals(deal_findings, deals, product)
    check_comparisons(pack_findings, comparisons, product, products, basis)
    assert report.get("valid_until") == (label_valid_until(pack_findings, product, products) if deals else None), report
    if deals:
        compared = [(other, percent) for words, percent in comparisons for other in products_called(words, products)]
        check_label_lasts(report, product, deals, compared)


def check_unit_prices(report, members):
    """Each is rounded up, they keep their true order, and fewer decimals wouldn't."""
    decimals, (size_of_basis, unit) = report["decimals"], BASES[report["basis"]]
    assert all(member.unit == unit for member in members)
    pairs = [(member.unit_price[price["packs"]] * size_of_basis, price["unit_price"])
             for label, member in zip(report["products"], members) for price in label["prices"]]
    for true_price, printed in pairs:
        assert len(printed.split(".")[1]) == decimals and 0 <= pesos(printed) - true_price < F(1, 10**decimals), printed
    assert all((a < b) == (pesos(printed_a) < pesos(printed_b)) for a, printed_a in pairs for b, printed_b in pairs)
    true_prices = {price for price, _ in pairs}
    assert decimals == 2 or len({math.ceil(price * 10 ** (decimals - 1)) for price in true_prices}) < len(true_prices)


def check_category(report, members, products):
    assert report["name"] == members[0].entry["category"]
    assert [label["sku"] for label in report["products"]] == [member.entry["sku"] for member in members]
    for label, member in zip(report["products"], members):
        check_label(label, member, products, report["basis"])
    check_unit_prices(report, members)


def check_group(report, group, members):
    assert not any(member.counts_twice(deal) for deal, _ in printed_deals(report) for member in members), report
    findings = report["findings"][:len(group["claims"])]
    for finding, deal in zip(findings, group["claims"], strict=True):
        check_finding(finding, deal, members, lambda text: read_headline(text, group["name"]),
                      deal["type"] in ("second_item", "buy_pay"))

    deal = None
    if "headline" in report:
        deal = read_headline(report["headline"], group["name"])
        assert all(member.keeps(deal) for member in members), deal
        check_banner_lasts(report, group, members)
    assert deal or not any("printed" in finding for finding in findings), "a true claim, but no headline"
    assert report.get("deal") == deal == strongest(members), deal
    assert report["without_saving"] == [member.entry["sku"] for member in members
                                        if not deal and all(member.paid[n] >= member.before[n] for n in member.baskets)]
    mixes_on = functools.partial(can_mix, members[0].catalog["offers"], group["skus"])
    last_days = [member.timeline.unchanged_until for member in members] + [last_date_before(lambda day: mixes_on(0) and not mixes_on(day))]
    assert report.get("valid_until") == (earliest(last_days) if deal else None), report


def run_program(catalog, *options):
    run = subprocess.run([os.environ["PROGRAM"], *options, "-"], input=json.dumps(catalog).encode(), capture_output=True)
    assert not run.stderr, run.stderr
    return run.returncode, run.stdout.decode()


def check_notice(catalog, labels):
    """Runs the catalog again as the days go by. It's accepted up to the first warning's day, and refused then."""
    def refusal_on(day):
        later = json.dumps(catalog | {"date": str(day)}).encode()
        return subprocess.run([os.environ["PROGRAM"], "-"], input=later, capture_output=True).stderr.decode()

    first = earliest(label.get("clash_on") for label in labels)
    if first:
        assert "two offers are running" in refusal_on(first), first
    for day in {offer["from"] for offer in catalog["offers"]}:
        assert not str(TODAY) < day < (first or "9999") or not refusal_on(day), f"it's refused on {day} without notice"


def check_tally(report, exit_code):
    outcomes = [finding["outcome"] for finding in findings_in(report)]
    assert report["advertised_claims"] == len(outcomes)
    assert report["false_claims"] == len(outcomes) - outcomes.count("holds")
    assert exit_code == (report["false_claims"] > 0)


def checked_report(catalog, products):
    """Runs the program, checks all that it says, and returns its JSON report."""
    exit_code, output = run_program(catalog, "--json")
    report = json.loads(output, parse_float=F)
    assert run_program(catalog) == (exit_code, text_of(report))
    assert report["date"] == catalog["date"]

    categories = {}
    for product in products.values():
        categories.setdefault(name_key(product.entry["category"]), []).append(product)
    for category_report, members in zip(report["categories"], categories.values(), strict=True):
        check_category(category_report, members, products)

    for group_report, group in zip(report["groups"], catalog["groups"], strict=True):
        members = [products[sku] for sku in group["skus"]]
        check_group(group_report, group, members)
        check_mixing(group_report, group, members)

    check_notice(catalog, labels_in(report))
    check_tally(report, exit_code)
    return report


class Coverage:
    """Counts the cases that the catalogs reach, so that no check passes only for want of one."""

    def __init__(self):
        self.outcomes, self.reasons, self.last_days = Counter(), Counter(), Counter()
        self.headlines, self.mixed_headlines = Counter(), Counter()

    def add_finding(self, finding):
        reason = finding.get("reason", "")
        self.outcomes[finding["outcome"]] += 1
        self.reasons["stale"] += reason == STALE
        self.reasons["one pack"] += reason.endswith(ONE_PACK)
        self.reasons["short mix"] += " + " in reason

    def add_label(self, label, product):
        last = product.timeline.unchanged_until
        self.last_days["smaller pack changes"] += label.get("valid_until") not in (None, last)
        self.last_days["clash"] += "clash_on" in label
        offer = running_offer(product.catalog["offers"], label["sku"])
        if offer and last != offer["until"]:
            self.last_days["made endless" if not last else "extended" if last > (offer["until"] or "9999") else "cut short"] += 1

    def add_banner(self, banner, members):
        last = earliest(member.timeline.unchanged_until for member in members)
        self.last_days["dated group"] += "valid_until" in banner
        self.last_days["stops mixing"] += banner.get("valid_until") not in (None, last)
        self.headlines[banner["deal"]["type"] if "deal" in banner else "no headline"] += 1
        if deal := banner.get("mixed_deal"):
            self.mixed_headlines[deal["type"] if deal["type"] == members[0].offer["type"] else f"{deal['type']} instead"] += 1
        elif reason := banner.get("no_mixed_headline"):
            self.mixed_headlines[reason] += 1

    def add(self, report, catalog, products):
        for finding in findings_in(report):
            self.add_finding(finding)
        for label in labels_in(report):
            self.add_label(label, products[label["sku"]])
        for banner, group in zip(report["groups"], catalog["groups"]):
            self.add_banner(banner, [products[sku] for sku in group["skus"]])


def check_seeds(make_catalog, count):
    coverage = Coverage()
    for seed in range(count):
        try:
            catalog = make_catalog(random.Random(seed))
            products = {entry["sku"]: Product(entry, catalog) for entry in catalog["products"]}
            coverage.add(checked_report(catalog, products), catalog, products)
        except Exception:
            print(f"seed {seed} of {make_catalog.__name__} failed")
            raise
    return coverage


def check_reached(counter, cases, more_than):
    counts = {case: counter[case] for case in cases}
    assert min(counts.values()) > more_than, counts
    print(counts)


def main():
    kinds = ["percent_off", "amount_off", "second_item", "buy_pay"]

    plain = check_seeds(random_catalog, 500)
    check_reached(plain.outcomes, ["holds", "corrected", "withdrawn"], more_than=1000)
    check_reached(plain.reasons, ["stale", "one pack"], more_than=200)
    check_reached(plain.headlines, kinds + ["no headline"], more_than=20)
    check_reached(plain.last_days, ["extended", "made endless", "cut short", "dated group", "smaller pack changes", "clash"],
                  more_than=50)

    mixing = check_seeds(mixing_catalog, 300)
    check_reached(mixing.mixed_headlines, kinds + ["price", "percent_off instead", "amount_off instead", OTHER_OFFER, NO_MIXED_SAVING],
                  more_than=5)
    check_reached(mixing.reasons, ["short mix"], more_than=5)
    check_reached(mixing.last_days, ["stops mixing"], more_than=5)


if __name__ == "__main__":
    main()
