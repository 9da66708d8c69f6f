// Makes the banner for a group of products that are advertised together.
import ./catalog { Group }
import ./deals { Deal }
import ./headlines { strongest }
import ./mixed_deals { MixedHeadline, mixed_headline }
import ./savings { is_true_of }
import ./verdicts { Verdict, is_stale, judge }

pub data Banner {
  name: Text,
  headline: Deal?,
  mixed_headline: MixedHeadline?,  // none if the group can't mix
  verdicts: List<Verdict>,
  without_saving: List<Text>,  // if there's no headline, the SKUs that save nothing on any basket
}

pub fn banner_for(group: Group) -> Banner {
  claim result.name == group.name
  claim result.headline == strongest(group.products)
  claim result.mixed_headline == group.range.map(range => mixed_headline(range))
  claim result.verdicts == group.claims.map(deal => judge(deal, group.products))

  // Whichever product a customer picks, all that the banner may say is true of it.
  claim every product in group.products {
    if result.headline is some(deal) { is_true_of(deal, product) }
  }

  claim every product in group.products {
    every verdict in result.verdicts {
      if verdict.printed is some(deal) { is_true_of(deal, product) }
    }
  }

  // It never prints a stale price.
  claim if result.headline is some(deal) { not is_stale(deal, group.products) }
  claim every verdict in result.verdicts {
    if verdict.printed is some(deal) { not is_stale(deal, group.products) }
  }

  // If there's no headline, it names just the products on which no basket saves anything.
  claim every sku: Text {
    result.without_saving.has(sku)
      == (result.headline is none and any product in group.products {
        product.sku == sku and every packs in 1..=product.checkout.max_packs {
          product.basket(packs).paid >= product.basket(packs).before
        }
      })
  }

  headline = strongest(group.products)
  without_saving = group.products
    .filter(product => headline is none and product.saves_nothing())
    .map(product => product.sku)
  verdicts = group.claims.map(deal => judge(deal, group.products))
  Banner {
    name: group.name,
    headline,
    mixed_headline: group.range.map(range => mixed_headline(range)),
    verdicts,
    without_saving,
  }
}
