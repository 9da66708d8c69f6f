// Finds each product's offers.
import time { Date }
import ../lookback { Run }
import ../names { Name }
import ./format { CatalogFile, Offer, applies_to }
import ./refusals { Refusal }

// Whether this is the position of the one offer that's running on a product, or none if none is.
pub spec fn is_offer_on(running: Size?, sku: Name, offers: [Offer], date: Date) -> Bool {
  (if running is some(at) { at < offers.size })
    and every at, offer in offers { applies_to(offer, sku, date) == (running == at) }
}

pub fn running_offers(file: CatalogFile) -> Map<Text, Size> {
  claim if succeeds { file.products.all_distinct(entry => entry.sku) }
  claim if succeeds {
    every sku: Name { is_offer_on(result.get(sku), sku, file.offers, file.date) }
  }

  var skus = Set<Text>()
  for entry in file.products {
    if skus.has(entry.sku) { fail Refusal { sku: entry.sku, problem: :repeated_sku } }
    skus.add(entry.sku)
  }

  var running = Map<Text, Size>()
  for at, offer in file.offers {
    invariant every sku: Name {
      is_offer_on(running.get(sku), sku, file.offers[..at], file.date)
    }

    if not offer.is_running(file.date) { continue }
    spec earlier = running
    offered = Set.of(offer.skus)
    for sku in offered {
      invariant every other: Name {
        if offer.skus.has(other) and not _rest.has(other) {
          not earlier.has(other) and running.get(other) == at
        } else {
          running.get(other) == earlier.get(other)
        }
      }

      if not skus.has(sku) { fail Refusal { sku, problem: :unknown_sku } }
      if running.has(sku) { fail Refusal { sku, problem: :two_offers } }
      running[sku] = at
    }
  }

  running
}

pub spec fn runs_on(sku: Name, offers: [Offer]) -> [Run] {
  offers.filter(offer => offer.skus.has(sku)).map(offer => offer.run())
}

pub fn runs_by_sku(file: CatalogFile) -> Map<Text, List<Run>> {
  claim every sku: Name { (result.get(sku) else []) == runs_on(sku, file.offers) }

  var runs = Map<Text, List<Run>>()
  for at, offer in file.offers {
    invariant every sku: Name { (runs.get(sku) else []) == runs_on(sku, file.offers[..at]) }

    spec earlier = runs
    run = offer.run()
    offered = Set.of(offer.skus)
    for sku in offered {
      invariant every other: Name {
        if offer.skus.has(other) and not _rest.has(other) {
          (runs.get(other) else []) == (earlier.get(other) else []) + [run]
        } else {
          runs.get(other) == earlier.get(other)
        }
      }

      runs.get_or_insert(sku, []).push(run)
    }
  }

  runs
}
