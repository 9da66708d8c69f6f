// Tells the digital team, in English, what became of each claim that it advertised.
import ./labels { Label }
import ./money { show }
import ./savings { Shortfall }
import ./verdicts { Verdict }
import ./wording { deal_text }

pub type Outcome = holds | corrected | withdrawn

pub data Finding { advertised: Text, outcome: Outcome, printed: Text?, reason: Text? }

// `reason` is none if the claim is true.
fn finding(advertised: Str, printed: Text?, reason: Text?) -> Finding {
  outcome: Outcome = match (reason, printed) {
    (none, _) => :holds
    (some(_), some(_)) => :corrected
    (some(_), none) => :withdrawn
  }

  Finding { advertised, outcome, printed, reason }
}

type Percentage = Decimal(2)

fn shortfall_text(shortfall: Shortfall) -> Text {
  :basket(sku, basket) = shortfall else return "the checkout doesn't sell that many packs at once"
  totals = "{basket.packs} × {sku} costs {show(basket.paid)} against {show(basket.before)} before"
  saving = basket.saving()
  if saving <= 0 { return "{totals}, which saves nothing" }

  percentage = Percentage.units(10_000 * saving.units / basket.before.units)
  "{totals}, which saves {show(saving)} ({percentage}%)"
}

pub fn deal_finding(verdict: Verdict) -> Finding {
  finding(
    deal_text(verdict.advertised),
    verdict.printed.map(deal => deal_text(deal)),
    verdict.shortfall.map(shortfall => shortfall_text(shortfall)),
  )
}

pub fn label_findings(label: Label) -> List<Finding> {
  label.verdicts.map(verdict => deal_finding(verdict))
}
