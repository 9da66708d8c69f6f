// The report for the website to read.
import json { Json }
import time { Date }
import ./audit { Audit }
import ./banners { Banner }
import ./contents { Measure }
import ./deals { Deal }
import ./findings { Finding, banner_findings, label_findings }
import ./labels { Label, PriceLine, Shelf }
import ./money { Pesos }
import ./wording { headline_text, label_text, mixed_text }

data Report {
  date: Date,
  categories: List<CategoryReport>,
  groups: List<GroupReport>,
  advertised_claims: Int,
  false_claims: Int,
}

Report is Json

data CategoryReport { name: Text, basis: Text, decimals: Int, products: List<ProductReport> }

data ProductReport {
  sku: Text,
  name: Text,
  label: List<Text>,
  prices: List<PriceReport>,
  claims: List<Deal>,
  findings: List<Finding>,
  short_history: Bool,
  clash_on: Date?,
  valid_until: Date?,
}

// The unit price is text, since a reader of JSON may round a long number or drop its zeros.
data PriceReport { packs: Int, total: Pesos, before: Pesos?, unit_price: Text }

data GroupReport {
  name: Text,
  headline: Text?,
  deal: Deal?,
  mixed_headline: Text?,
  mixed_deal: Deal?,
  no_mixed_headline: Text?,
  without_saving: List<Text>,
  findings: List<Finding>,
  valid_until: Date?,
}

// Whether the figures are those of the line's basket. A "before" is given only if it's higher.
spec fn has_figures_of(report: PriceReport, line: PriceLine) -> Bool {
  basket = line.basket
  report.packs == basket.packs
    and report.total == basket.paid
    and report.unit_price == line.unit_price.number()
    and match report.before {
      some(before) => before == basket.before and before > basket.paid
      none => basket.before <= basket.paid
    }
}

spec fn reports_label(report: ProductReport, label: Label) -> Bool {
  report.sku == label.product.pack.pricing.sku
    and report.name == label.product.pack.name
    and report.claims == label.claims
    and report.clash_on == label.product.clash_on
    and report.valid_until == label.valid_until()
    and report.prices.size == label.lines.size
    and every at, line in label.lines { has_figures_of(report.prices[at], line) }
}

spec fn reports_shelf(report: CategoryReport, shelf: Shelf) -> Bool {
  report.name == shelf.name
    and report.basis == shelf.measure.basis
    and report.decimals == shelf.decimals
    and report.products.size == shelf.labels.size
    and every at, label in shelf.labels { reports_label(report.products[at], label) }
}

spec fn reports_mixed_headline(report: GroupReport, banner: Banner) -> Bool {
  report.mixed_headline == report.mixed_deal.map(deal => mixed_text(banner.name, deal))
    and match banner.mixed_headline {
      some(:deal(deal)) => report.mixed_deal == deal and report.no_mixed_headline is none
      some(:ruled_out(obstacle)) =>
        report.mixed_deal is none and report.no_mixed_headline == obstacle.reason
      none => report.mixed_deal is none and report.no_mixed_headline is none
    }
}

// Whether all that the website may print for a group is a deal that was tested, in a headline's
// words, which say what baskets it was tested on.
spec fn reports_banner(report: GroupReport, banner: Banner) -> Bool {
  report.name == banner.name
    and report.deal == banner.headline
    and report.headline == banner.headline.map(deal => headline_text(banner.name, deal))
    and reports_mixed_headline(report, banner)
    and report.without_saving == banner.without_saving
    and report.valid_until == banner.valid_until
    and report.findings.size == banner.verdicts.size + banner.mixed_verdicts.size
    and every at, verdict in banner.verdicts {
      report.findings[at].printed == verdict.printed.map(deal => headline_text(banner.name, deal))
    }
    and every at, verdict in banner.mixed_verdicts {
      report.findings[banner.verdicts.size + at].printed
        == verdict.printed.map(deal => mixed_text(banner.name, deal))
    }
}

// Whether it has every product and group, with the very figures that were tested.
spec fn reports_audit(report: Report, audit: Audit) -> Bool {
  has_shelves = report.categories.size == audit.shelves.size
    and every at, shelf in audit.shelves { reports_shelf(report.categories[at], shelf) }
  has_banners = report.groups.size == audit.banners.size
    and every at, banner in audit.banners { reports_banner(report.groups[at], banner) }

  report.date == audit.date and has_shelves and has_banners
}

fn price_report(line: PriceLine) -> PriceReport {
  PriceReport {
    packs: line.basket.packs,
    total: line.basket.paid,
    before: line.before(),
    unit_price: line.unit_price.number(),
  }
}

fn product_report(label: Label, measure: Measure) -> ProductReport {
  ProductReport {
    sku: label.product.pack.pricing.sku,
    name: label.product.pack.name,
    label: label_text(label, measure),
    prices: label.lines.map(line => price_report(line)),
    claims: label.claims,
    findings: label_findings(label, measure),
    short_history: label.product.has_short_history,
    clash_on: label.product.clash_on,
    valid_until: label.valid_until(),
  }
}

fn category_report(shelf: Shelf) -> CategoryReport {
  CategoryReport {
    name: shelf.name,
    basis: shelf.measure.basis,
    decimals: shelf.decimals,
    products: shelf.labels.map(label => product_report(label, shelf.measure)),
  }
}

fn group_report(banner: Banner) -> GroupReport {
  mixed_deal: Deal? = if banner.mixed_headline is some(:deal(deal)) { deal } else { none }
  no_mixed_headline: Text? = if banner.mixed_headline is some(:ruled_out(obstacle)) {
    obstacle.reason
  } else {
    none
  }

  GroupReport {
    name: banner.name,
    headline: banner.headline.map(deal => headline_text(banner.name, deal)),
    deal: banner.headline,
    mixed_headline: mixed_deal.map(deal => mixed_text(banner.name, deal)),
    mixed_deal,
    no_mixed_headline,
    without_saving: banner.without_saving,
    findings: banner_findings(banner),
    valid_until: banner.valid_until,
  }
}

fn report_of(audit: Audit) -> Report {
  claim reports_audit(result, audit)
  claim result.advertised_claims == audit.tally().advertised
  claim result.false_claims == audit.tally().untrue

  tally = audit.tally()
  Report {
    date: audit.date,
    categories: audit.shelves.map(shelf => category_report(shelf)),
    groups: audit.banners.map(banner => group_report(banner)),
    advertised_claims: tally.advertised,
    false_claims: tally.untrue,
  }
}

pub fn json_report(audit: Audit) -> Text { json.pretty(json.encode(report_of(audit))) + "\n" }
