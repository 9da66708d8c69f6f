// The report for the website to read.
import json { Json }
import time { Date }
import ./audit { Audit }
import ./banners { Banner }
import ./contents { Measure }
import ./deals { Deal }
import ./findings { Finding, deal_finding, label_findings }
import ./labels { Label, PriceLine, Shelf }
import ./money { Pesos }
import ./wording { headline_text, label_text }

data Report {
  date: Date,
  categories: List<CategoryReport>,
  groups: List<GroupReport>,
  advertised_claims: Int,
  false_claims: Int,
}

Report is Json

data CategoryReport { name: Text, basis: Text, decimals: Int, products: List<ProductReport> }

data ProductReport {
  sku: Text,
  name: Text,
  label: List<Text>,
  prices: List<PriceReport>,
  claims: List<Deal>,
  findings: List<Finding>,
  short_history: Bool,
}

// The unit price is text, since a reader of JSON may round a long number or drop its zeros.
data PriceReport { packs: Int, total: Pesos, before: Pesos?, unit_price: Text }

data GroupReport {
  name: Text,
  headline: Text?,
  deal: Deal?,
  without_saving: List<Text>,
  findings: List<Finding>,
}

fn price_report(line: PriceLine) -> PriceReport {
  PriceReport {
    packs: line.basket.packs,
    total: line.basket.paid,
    before: line.before(),
    unit_price: line.unit_price.number(),
  }
}

fn product_report(label: Label, measure: Measure) -> ProductReport {
  ProductReport {
    sku: label.product.pack.pricing.sku,
    name: label.product.pack.name,
    label: label_text(label, measure),
    prices: label.lines.map(line => price_report(line)),
    claims: label.claims,
    findings: label_findings(label, measure),
    short_history: label.product.has_short_history,
  }
}

fn category_report(shelf: Shelf) -> CategoryReport {
  CategoryReport {
    name: shelf.name,
    basis: shelf.measure.basis,
    decimals: shelf.decimals,
    products: shelf.labels.map(label => product_report(label, shelf.measure)),
  }
}

fn group_report(banner: Banner) -> GroupReport {
  GroupReport {
    name: banner.name,
    headline: banner.headline.map(deal => headline_text(banner.name, deal)),
    deal: banner.headline,
    without_saving: banner.without_saving,
    findings: banner.verdicts.map(verdict => deal_finding(verdict)),
  }
}

pub fn json_report(audit: Audit) -> Text {
  tally = audit.tally()
  report = Report {
    date: audit.date,
    categories: audit.shelves.map(shelf => category_report(shelf)),
    groups: audit.banners.map(banner => group_report(banner)),
    advertised_claims: tally.advertised,
    false_claims: tally.untrue,
  }

  json.pretty(json.encode(report)) + "\n"
}
