// Makes the banner for a group of products that are advertised together.
import time { Date }
import ./catalog/groups { Group }
import ./deals { Deal }
import ./headlines { strongest }
import ./last_days { earlier, is_within }
import ./mixed_deals { MixedHeadline, is_stale_mixed, judge_mixed, mixed_headline }
import ./savings { counts_twice, is_true_of }
import ./verdicts { Verdict, is_stale, judge_for_group }

pub data Banner {
  name: Text,
  headline: Deal?,
  mixed_headline: MixedHeadline?,  // none if the group can't mix
  verdicts: List<Verdict>,
  mixed_verdicts: List<Verdict>,
  without_saving: List<Text>,  // if there's no headline, the SKUs that save nothing on any basket
  valid_until: Date?,
}

// Whether the deal is its headline, or one of its claims as corrected.
spec fn Banner.prints(self, deal: Deal) -> Bool {
  @headline == deal or @verdicts.any(verdict => verdict.printed == deal)
}

spec fn Banner.prints_mixed(self, deal: Deal) -> Bool {
  @mixed_headline == :deal(deal) or @mixed_verdicts.any(verdict => verdict.printed == deal)
}

// An empty banner would be honest too, so this says what it has to show.
spec fn is_complete(banner: Banner, group: Group) -> Bool {
  banner.name == group.name
    and banner.headline == strongest(group.products)
    and banner.mixed_headline == group.range.map(range => mixed_headline(range))
    and banner.verdicts == group.claims.map(deal => judge_for_group(deal, group.products))
    and banner.mixed_verdicts == group.mixed_claims.map(deal => judge_mixed(deal, group.range))
}

pub fn banner_for(group: Group) -> Banner {
  claim is_complete(result, group)

  // Whichever product a customer picks, each deal is true of it, and doesn't count a discount that
  // one pack already gets. No price is stale.
  claim every deal: Deal {
    if result.prints(deal) {
      not is_stale(deal, group.products) and every product in group.products {
        is_true_of(deal, product) and not counts_twice(deal, product)
      }
    }
  }

  // Whichever set a customer puts together, each mixed deal is true, and isn't stale.
  claim every deal: Deal {
    if result.prints_mixed(deal) {
      group.range is some(range)
        and not range.had_other_offer
        and range.makes_true(deal)
        and not is_stale_mixed(deal, range)
    }
  }

  // If there's no headline, it names just the products on which no basket saves anything.
  claim every sku: Text {
    result.without_saving.has(sku)
      == (result.headline is none and any product in group.products {
        product.sku == sku and every packs in 1..=product.checkout.max_packs {
          product.basket(packs).paid >= product.basket(packs).before
        }
      })
  }

  // A headline lasts until any of the products changes, or the group can no longer mix.
  claim every day: Int {
    is_unchanged = is_within(day, group.range?.mixes_until)
      and every product in group.products { is_within(day, product.unchanged_until) }
    is_within(day, result.valid_until) == (result.headline is none or is_unchanged)
  }

  headline = strongest(group.products)
  without_saving = group.products
    .filter(product => headline is none and product.saves_nothing())
    .map(product => product.sku)
  verdicts = group.claims.map(deal => judge_for_group(deal, group.products))
  last_days = group.products.filter_map(product => product.unchanged_until)
  Banner {
    name: group.name,
    headline,
    mixed_headline: group.range.map(range => mixed_headline(range)),
    verdicts,
    mixed_verdicts: group.mixed_claims.map(deal => judge_mixed(deal, group.range)),
    without_saving,
    valid_until: if headline is none {
      none
    } else {
      earlier(last_days.min(), group.range?.mixes_until)
    },
  }
}
