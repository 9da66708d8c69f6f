// What becomes of the claims that were advertised for a product or a group.
import ./corrections { corrected }
import ./deals { Deal }
import ./savings { Pricing, Shortfall, find_shortfall, is_true_of_all }

// A true claim has no shortfall. A false one is printed in a weaker form, or not at all.
pub data Verdict { advertised: Deal, shortfall: Shortfall?, printed: Deal? }

pub fn judge(advertised: Deal, products: [Pricing]) -> Verdict {
  claim result.advertised == advertised
  claim (result.shortfall is none) == is_true_of_all(advertised, products)
  claim result.printed == corrected(advertised, products)
  claim if result.printed is some(deal) { is_true_of_all(deal, products) }

  Verdict {
    advertised,
    shortfall: find_shortfall(advertised, products),
    printed: corrected(advertised, products),
  }
}
