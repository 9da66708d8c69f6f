// Finds each product's offers.
import time { Date }
import ../lookback { Run }
import ../names { Name }
import ./format { CatalogFile, Offer, applies_to }

// Whether this is the position of the one offer that's running on a product, or none if none is.
pub spec fn is_offer_on(running: Size?, sku: Name, offers: [Offer], date: Date) -> Bool {
  (if running is some(at) { at < offers.size })
    and every at, offer in offers { applies_to(offer, sku, date) == (running == at) }
}

pub spec fn are_running_offers(running: Map<Text, Size>, file: CatalogFile) -> Bool {
  every sku: Name { is_offer_on(running.get(sku), sku, file.offers, file.date) }
}

// Whether no product has two of these offers running on that date.
pub spec fn run_one_at_a_time(offers: [Offer], date: Date) -> Bool {
  every at, offer in offers {
    every earlier in offers[..at] {
      every sku: Name {
        not (applies_to(earlier, sku, date) and applies_to(offer, sku, date))
      }
    }
  }
}

// Returns the position of each SKU's running offer.
pub fn running_offers(file: CatalogFile) -> Map<Text, Size> {
  proved require run_one_at_a_time(file.offers, file.date)
  claim are_running_offers(result, file)

  var running = Map<Text, Size>()
  for at, offer in file.offers {
    invariant every sku: Name {
      is_offer_on(running.get(sku), sku, file.offers[..at], file.date)
    }

    if not offer.is_running(file.date) { continue }
    spec earlier = running
    for done, sku in offer.skus {
      invariant every other: Name {
        running.get(other) == if offer.skus[..done].has(other) { at } else { earlier.get(other) }
      }

      running[sku] = at
    }
  }

  running
}

pub spec fn runs_on(sku: Name, offers: [Offer]) -> [Run] {
  offers.filter(offer => offer.skus.has(sku)).map(offer => offer.run())
}

pub fn runs_by_sku(file: CatalogFile) -> Map<Text, List<Run>> {
  claim every sku: Name { (result.get(sku) else []) == runs_on(sku, file.offers) }

  var runs = Map<Text, List<Run>>()
  for at, offer in file.offers {
    invariant every sku: Name { (runs.get(sku) else []) == runs_on(sku, file.offers[..at]) }

    spec earlier = runs
    run = offer.run()
    offered = Set.of(offer.skus)
    for sku in offered {
      invariant every other: Name {
        if offer.skus.has(other) and not _rest.has(other) {
          (runs.get(other) else []) == (earlier.get(other) else []) + [run]
        } else {
          runs.get(other) == earlier.get(other)
        }
      }

      runs.get_or_insert(sku, []).push(run)
    }
  }

  runs
}
