"""Reads the program's reports, and its Spanish as a customer would."""
import re
from datetime import date

from slow_model import TODAY, pesos, set_size


def labels_in(report):
    return [label for category in report["categories"] for label in category["products"]]


def findings_in(report):
    return [finding for part in labels_in(report) + report["groups"] for finding in part["findings"]]


def read_deal(text):
    if m := re.fullmatch(r"(\d+)% de descuento(?: llevando de (\d+) en \2)?", text):
        return {"type": "percent_off", "percent": int(m[1]), "packs": int(m[2] or 1)}
    if m := re.fullmatch(r"Ahorra \$(\S+)(?: por cada (\d+))?", text):
        return {"type": "amount_off", "amount": pesos(m[1]), "packs": int(m[2] or 1)}
    if m := re.fullmatch(r"2\.ª pieza (?:(gratis)|a mitad de precio|con (\d+)% de descuento)", text):
        return {"type": "second_item", "percent": 100 if m[1] else int(m[2] or 50)}
    if m := re.fullmatch(r"(\d+)x(\d+)", text):
        return {"type": "buy_pay", "buy": int(m[1]), "pay": int(m[2])}
    m = re.fullmatch(r"(?:A solo|(\d+) por) \$(\S+)", text)
    return {"type": "price", "price": pesos(m[2]), "packs": int(m[1] or 1)}


def read_headline(text, group_name):
    m = re.fullmatch(rf"{group_name}: (.+?)( en cada producto|, en piezas del mismo producto)", text)
    assert m, f"{text!r} doesn't say which baskets it's for"
    deal = read_deal(m[1])
    # "En cada producto" would let a customer make up a set from different products.
    assert (m[2] == " en cada producto") == (set_size(deal) == 1), text
    return deal


def read_mixed(text, group_name):
    m = re.fullmatch(rf"{group_name}: (.+) al combinar (\d+) piezas(; se descuenta lo de menor precio)?", text)
    deal = read_deal(m[1])
    if deal["type"] in ("percent_off", "amount_off"):
        assert deal["packs"] == 1, text
        deal["packs"] = int(m[2])
    assert set_size(deal) == int(m[2]) and bool(m[3]) == (deal["type"] in ("second_item", "buy_pay")), text
    return deal


def valid_until_line(report):
    assert list(report)[-1] == "valid_until" and report["valid_until"] >= str(TODAY), report
    return f"Vigencia hasta el {date.fromisoformat(report['valid_until']):%d/%m/%Y}"


def read_label(report, basis):
    """Returns a label's prices and deals as the JSON gives them, and the name and percentage in each comparison."""
    prices, deals, comparisons = [], [], []
    lines = list(report["label"])
    if "valid_until" in report:
        last_line = lines.pop()
        assert last_line == valid_until_line(report), last_line
    for line in lines:
        if m := re.fullmatch(rf"(?:(\d+) por )?\$(\S+)(?: \(antes \$(\S+)\))? · \$([\d,]+\.\d+) por {basis}", line):
            prices.append({"packs": int(m[1] or 1), "total": pesos(m[2]), "unit_price": m[4].replace(",", "")}
                          | ({"before": pesos(m[3])} if m[3] else {}))
        elif m := re.fullmatch(rf"Cuesta (?:(\d+)% )?menos por {basis} que (.+)", line):
            comparisons.append((m[2], int(m[1] or 0)))
        else:
            deals.append(read_deal(line))
    return prices, deals, comparisons


def printed_deals(report):
    """Each deal that a group's banner may print, and whether it's mixed."""
    texts = [report.get("headline"), report.get("mixed_headline")] + [finding.get("printed") for finding in report["findings"]]
    return [(read_mixed(text, report["name"]), True) if "al combinar" in text else (read_headline(text, report["name"]), False)
            for text in texts if text]


def text_of(report):
    """The report for people, made from the one for the website, since both have to say the same."""
    def finding_lines(findings):
        for finding in findings:
            becomes = f' becomes "{finding["printed"]}"' if finding["outcome"] == "corrected" else ""
            yield f'  {finding["outcome"]}: "{finding["advertised"]}"{becomes}'
            if "reason" in finding:
                yield f"    {finding['reason']}"

    lines = [f"Labels for {report['date']}"]
    for category in report["categories"]:
        lines += ["", f"== {category['name']} =="]
        for product in category["products"]:
            lines += ["", f"{product['sku']}  {product['name']}", *(f"  | {line}" for line in product["label"])]
            lines += finding_lines(product["findings"])
            if product["short_history"]:
                lines.append("  warning: its price history doesn't cover all the days before the offer")
            if "clash_on" in product:
                lines.append(f"  warning: two offers will be running on it on {product['clash_on']}")
    lines += ["", "== Headlines =="]
    for group in report["groups"]:
        without = ", ".join(group["without_saving"])
        why_not = f"nothing is saved on {without}" if without else "no saving holds for every product"
        lines += ["", group["name"], f"  | {group['headline']}" if "headline" in group else f"  no headline: {why_not}"]
        if "mixed_headline" in group:
            lines.append(f"  | {group['mixed_headline']}")
        if "no_mixed_headline" in group:
            lines.append(f"  no mixed headline: {group['no_mixed_headline']}")
        if "valid_until" in group:
            lines.append(f"  | {valid_until_line(group)}")
        lines += finding_lines(group["findings"])
    return "\n".join(lines + ["", f"False claims: {report['false_claims']} of {report['advertised_claims']}", ""])
