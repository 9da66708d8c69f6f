// Makes the banner for a group of products that are advertised together.
import time { Date }
import ./catalog/groups { Group }
import ./deals { Deal }
import ./headlines { strongest }
import ./last_days { earlier, is_within }
import ./mixed_deals { MixedHeadline, is_stale_mixed, judge_mixed, mixed_headline }
import ./savings { counts_twice, is_true_of }
import ./verdicts { Verdict, is_stale, judge_for_group }

pub data Banner {
  name: Text,
  headline: Deal?,
  mixed_headline: MixedHeadline?,  // none if the group can't mix
  verdicts: List<Verdict>,
  mixed_verdicts: List<Verdict>,
  without_saving: List<Text>,  // if there's no headline, the SKUs that save nothing on any basket
  valid_until: Date?,
}

spec fn may_offer_mixed(group: Group, deal: Deal) -> Bool {
  group.range is some(range)
    and not range.had_other_offer
    and range.makes_true(deal)
    and not is_stale_mixed(deal, range)
}

pub fn banner_for(group: Group) -> Banner {
  claim result.name == group.name
  claim result.headline == strongest(group.products)
  claim result.mixed_headline == group.range.map(range => mixed_headline(range))
  claim result.verdicts == group.claims.map(deal => judge_for_group(deal, group.products))
  claim result.mixed_verdicts == group.mixed_claims.map(deal => judge_mixed(deal, group.range))

  // Whichever product a customer picks, all that the banner may say is true of it.
  claim every product in group.products {
    if result.headline is some(deal) { is_true_of(deal, product) }
  }

  claim every product in group.products {
    every verdict in result.verdicts {
      if verdict.printed is some(deal) { is_true_of(deal, product) }
    }
  }

  // It never counts a discount that one pack already gets.
  claim every product in group.products {
    if result.headline is some(deal) { not counts_twice(deal, product) }
  }

  claim every product in group.products {
    every verdict in result.verdicts {
      if verdict.printed is some(deal) { not counts_twice(deal, product) }
    }
  }

  // It never prints a stale price.
  claim if result.headline is some(deal) { not is_stale(deal, group.products) }
  claim every verdict in result.verdicts {
    if verdict.printed is some(deal) { not is_stale(deal, group.products) }
  }

  // Whichever set a customer puts together, all that it says about mixing is true, and isn't stale.
  claim if result.mixed_headline is some(:deal(deal)) { may_offer_mixed(group, deal) }
  claim every verdict in result.mixed_verdicts {
    if verdict.printed is some(deal) { may_offer_mixed(group, deal) }
  }

  // If there's no headline, it names just the products on which no basket saves anything.
  claim every sku: Text {
    result.without_saving.has(sku)
      == (result.headline is none and any product in group.products {
        product.sku == sku and every packs in 1..=product.checkout.max_packs {
          product.basket(packs).paid >= product.basket(packs).before
        }
      })
  }

  // A headline lasts until any of the products changes, or the group can no longer mix.
  claim every day: Int {
    is_unchanged = is_within(day, group.range?.mixes_until)
      and every product in group.products { is_within(day, product.unchanged_until) }
    is_within(day, result.valid_until) == (result.headline is none or is_unchanged)
  }

  headline = strongest(group.products)
  without_saving = group.products
    .filter(product => headline is none and product.saves_nothing())
    .map(product => product.sku)
  verdicts = group.claims.map(deal => judge_for_group(deal, group.products))
  last_days = group.products.filter_map(product => product.unchanged_until)
  Banner {
    name: group.name,
    headline,
    mixed_headline: group.range.map(range => mixed_headline(range)),
    verdicts,
    mixed_verdicts: group.mixed_claims.map(deal => judge_mixed(deal, group.range)),
    without_saving,
    valid_until: if headline is none {
      none
    } else {
      earlier(last_days.min(), group.range?.mixes_until)
    },
  }
}
