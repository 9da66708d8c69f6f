// All that the command works out from a catalog.
import time { Date }
import ./banners { Banner, banner_for }
import ./catalog { Catalog }
import ./labels { Label, Shelf, shelf_for }

pub data Audit { date: Date, shelves: List<Shelf>, banners: List<Banner> }

pub fn audit_of(catalog: Catalog) -> Audit {
  claim result.date == catalog.date
  claim result.shelves == catalog.categories.map(category => shelf_for(category))
  claim result.banners == catalog.groups.map(group => banner_for(group))

  // No product goes without a label.
  claim every category in catalog.categories {
    every product in category.products {
      any shelf in result.shelves {
        any label in shelf.labels { label.product == product }
      }
    }
  }

  Audit {
    date: catalog.date,
    shelves: catalog.categories.map(category => shelf_for(category)),
    banners: catalog.groups.map(group => banner_for(group)),
  }
}

pub data Tally { advertised: Int = 0, untrue: Int = 0 }

fn Tally.count(edit self, is_true: Bool) {
  @advertised += 1
  if not is_true { @untrue += 1 }
}

spec fn advertised_on(label: Label) -> Int { label.verdicts.size + label.pack_verdicts.size }

spec fn untrue_on(label: Label) -> Int {
  label.verdicts.count(verdict => verdict.shortfall is not none)
    + label.pack_verdicts.count(verdict => verdict.shortfall is not none)
}

spec fn untrue_in(banner: Banner) -> Int {
  banner.verdicts.count(verdict => verdict.shortfall is not none)
    + banner.mixed_verdicts.count(verdict => verdict.shortfall is not none)
}

pub fn Audit.tally(self) -> Tally {
  claim result.advertised
    == @shelves.sum(shelf => shelf.labels.sum(label => advertised_on(label)))
      + @banners.sum(banner => banner.verdicts.size + banner.mixed_verdicts.size)
  claim result.untrue
    == @shelves.sum(shelf => shelf.labels.sum(label => untrue_on(label)))
      + @banners.sum(banner => untrue_in(banner))

  // One false claim is enough to show, wherever it is.
  claim if result.untrue == 0 {
    labels_are_true = every shelf in @shelves {
      every label in shelf.labels {
        label.verdicts.all(verdict => verdict.shortfall is none)
          and label.pack_verdicts.all(verdict => verdict.shortfall is none)
      }
    }

    labels_are_true and every banner in @banners {
      banner.verdicts.all(verdict => verdict.shortfall is none)
        and banner.mixed_verdicts.all(verdict => verdict.shortfall is none)
    }
  }

  var tally = Tally {}
  for shelf in @shelves {
    for label in shelf.labels {
      for verdict in label.verdicts { tally.count(verdict.shortfall is none) }
      for verdict in label.pack_verdicts { tally.count(verdict.shortfall is none) }
    }
  }

  for banner in @banners {
    for verdict in banner.verdicts { tally.count(verdict.shortfall is none) }
    for verdict in banner.mixed_verdicts { tally.count(verdict.shortfall is none) }
  }

  tally
}
