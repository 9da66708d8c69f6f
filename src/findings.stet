// Tells the digital team, in English, what became of each claim that it advertised.
import ./banners { Banner }
import ./contents { Measure }
import ./deals { Deal }
import ./labels { Label }
import ./money { show }
import ./packs { PackShortfall, PackVerdict, percent_cheaper }
import ./savings { Basket, Shortfall }
import ./verdicts { Verdict }
import ./wording { comparison_text, deal_text, headline_text, mixed_text }

pub type Outcome = holds | corrected | withdrawn

pub data Finding { advertised: Text, outcome: Outcome, printed: Text?, reason: Text? }

// `reason` is none if the claim is true.
fn finding(advertised: Str, printed: Text?, reason: Text?) -> Finding {
  outcome: Outcome = match (reason, printed) {
    (none, _) => :holds
    (some(_), some(_)) => :corrected
    (some(_), none) => :withdrawn
  }

  Finding { advertised, outcome, printed, reason }
}

type Percentage = Decimal(2)

fn basket_text(contents: Str, basket: Basket) -> Text {
  totals = "{contents} costs {show(basket.paid)} against {show(basket.before)} before"
  saving = basket.saving()
  if saving <= 0 { return "{totals}, which saves nothing" }

  percentage = Percentage.units(10_000 * saving.units / basket.before.units)
  "{totals}, which saves {show(saving)} ({percentage}%)"
}

fn shortfall_text(shortfall: Shortfall) -> Text {
  match shortfall {
    :too_many_packs => "the checkout doesn't sell that many packs at once"
    :stale_price => "the checkout charges less than that"
    :one_pack_offer(sku) => "the offer on {sku} is for one pack"
    :basket(sku, basket) => basket_text("{basket.packs} × {sku}", basket)
    :not_mixed(packs) => "no offer mixes these products in sets of {packs}"
    :ruled_out(obstacle) => obstacle.reason
    :mix(contents, basket) =>
      basket_text(contents.map(((packs, sku)) => "{packs} × {sku}").join(" + "), basket)
  }
}

fn deal_finding(verdict: Verdict, words: fn(Deal) -> Text) -> Finding {
  finding(
    words(verdict.advertised),
    verdict.printed.map(deal => words(deal)),
    verdict.shortfall.map(shortfall => shortfall_text(shortfall)),
  )
}

fn pack_shortfall_text(shortfall: PackShortfall, sku: Str, other_sku: Str) -> Text {
  :rates(bigger, smaller) = shortfall else return "{sku} holds no more than {other_sku}"
  difference = match percent_cheaper(bigger, smaller) {
    none => "no cheaper"
    some(0) => "under 1% cheaper"
    some(percent) => "{percent}% cheaper"
  }

  "{bigger.packs} × {sku} for {show(bigger.paid)} is {difference} per unit than "
    + "{smaller.packs} × {other_sku} for {show(smaller.paid)}"
}

fn pack_finding(verdict: PackVerdict, sku: Str, measure: Measure) -> Finding {
  other_sku = verdict.advertised.smaller.pricing.sku
  finding(
    comparison_text(verdict.advertised, measure),
    verdict.printed.map(comparison => comparison_text(comparison, measure)),
    verdict.shortfall.map(shortfall => pack_shortfall_text(shortfall, sku, other_sku)),
  )
}

pub fn label_findings(label: Label, measure: Measure) -> List<Finding> {
  sku = label.product.pack.pricing.sku
  label.verdicts.map(verdict => deal_finding(verdict, deal_text))
    + label.pack_verdicts.map(verdict => pack_finding(verdict, sku, measure))
}

pub fn banner_findings(banner: Banner) -> List<Finding> {
  banner.verdicts.map(verdict => deal_finding(verdict, deal => headline_text(banner.name, deal)))
    + banner.mixed_verdicts.map(verdict => {
      deal_finding(verdict, deal => mixed_text(banner.name, deal))
    })
}
