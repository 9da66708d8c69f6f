// The report for people to read. What customers are shown comes after a bar.
import ./audit { Audit }
import ./banners { Banner }
import ./contents { Measure }
import ./findings { Finding, banner_findings, label_findings }
import ./labels { Label }
import ./wording { headline_text, label_text, mixed_text, valid_until_text }

fn add_finding(edit report: Text, finding: Finding) {
  report.add("  {finding.outcome.name}: \"{finding.advertised}\"")
  if finding.outcome is :corrected and finding.printed is some(printed) {
    report.add(" becomes \"{printed}\"")
  }

  if finding.reason is some(reason) { report.add("\n    {reason}") }

  report.add("\n")
}

fn add_label(edit report: Text, label: Label, measure: Measure) {
  report.add("\n{label.product.pack.pricing.sku}  {label.product.pack.name}\n")
  for line in label_text(label, measure) { report.add("  | {line}\n") }
  for finding in label_findings(label, measure) { add_finding(edit report, finding) }
  if label.product.has_short_history {
    report.add("  warning: its price history doesn't cover all the days before the offer\n")
  }

  if label.product.clash_on is some(date) {
    report.add("  warning: two offers will be running on it on {date}\n")
  }
}

fn add_banner(edit report: Text, banner: Banner) {
  report.add("\n{banner.name}\n")
  report.add(match banner.headline {
    some(deal) => "  | {headline_text(banner.name, deal)}\n"
    none if banner.without_saving.is_empty() => "  no headline: no saving holds for every product\n"
    none => "  no headline: nothing is saved on {banner.without_saving.join(", ")}\n"
  })

  report.add(match banner.mixed_headline {
    some(:deal(deal)) => "  | {mixed_text(banner.name, deal)}\n"
    some(:ruled_out(obstacle)) => "  no mixed headline: {obstacle.reason}\n"
    none => ""
  })

  if banner.valid_until is some(date) { report.add("  | {valid_until_text(date)}\n") }
  for finding in banner_findings(banner) { add_finding(edit report, finding) }
}

pub fn text_report(audit: Audit) -> Text {
  var report = "Labels for {audit.date}\n"
  for shelf in audit.shelves {
    report.add("\n== {shelf.name} ==\n")
    for label in shelf.labels { add_label(edit report, label, shelf.measure) }
  }

  if not audit.banners.is_empty() { report.add("\n== Headlines ==\n") }
  for banner in audit.banners { add_banner(edit report, banner) }

  tally = audit.tally()
  report.add("\nFalse claims: {tally.untrue} of {tally.advertised}\n")
  report
}
