// All that the command works out from a catalog.
import time { Date }
import ./banners { Banner, banner_for }
import ./catalog { Catalog }
import ./labels { Shelf, shelf_for }

pub data Audit { date: Date, shelves: List<Shelf>, banners: List<Banner> }

pub fn audit_of(catalog: Catalog) -> Audit {
  Audit {
    date: catalog.date,
    shelves: catalog.categories.map(category => shelf_for(category)),
    banners: catalog.groups.map(group => banner_for(group)),
  }
}

pub data Tally { advertised: Int = 0, untrue: Int = 0 }

fn Tally.count(edit self, is_true: Bool) {
  @advertised += 1
  if not is_true { @untrue += 1 }
}

pub fn Audit.tally(self) -> Tally {
  var tally = Tally {}
  for shelf in @shelves {
    for label in shelf.labels {
      for verdict in label.verdicts { tally.count(verdict.shortfall is none) }
      for verdict in label.pack_verdicts { tally.count(verdict.shortfall is none) }
    }
  }

  for banner in @banners {
    for verdict in banner.verdicts { tally.count(verdict.shortfall is none) }
  }

  tally
}
