// Which licenses a veteran holds. Neither experience nor training has any part in that.
import time
import ./catalog { Catalog }
import ./entries { LicenseId }
import ./months { Month }
import ./profile { Holding }

pub spec fn is_held(
  catalog: Catalog,
  holdings: Map<LicenseId, Holding>,
  id: LicenseId,
  today: time.Date,
) -> Bool {
  holdings.get(id) is some(recorded)
    and catalog.licenses.row(id)?.name == recorded.name
    and if recorded.expires is some(last_day) { today <= last_day }
}

// The veteran's record of this license has its current name, and expired in a later month than
// this.
pub spec fn has_lapsed_since(
  catalog: Catalog,
  holdings: Map<LicenseId, Holding>,
  id: LicenseId,
  month: Month,
  today: time.Date,
) -> Bool {
  holdings.get(id) is some(recorded)
    and catalog.licenses.row(id)?.name == recorded.name
    and recorded.expires is some(last_day)
    and last_day < today
    and month.year * 12 + month.month < last_day.year * 12 + last_day.month
}

// A license that a counselor has renamed has to be recorded again, since the id may now stand for
// another one.
pub fn holds_license(
  catalog: Catalog,
  holdings: Map<LicenseId, Holding>,
  id: LicenseId,
  today: time.Date,
) -> Bool {
  claim result == is_held(catalog, holdings, id, today)
  claim if result {
    holdings.get(id) is some(recorded) and catalog.licenses.row(id)?.name == recorded.name
  }

  claim if holdings.get(id) is some(recorded) and recorded.expires is some(day) and day < today {
    not result
  }

  holding = holdings.get(id) else return false
  license = catalog.licenses.get(id) else return false
  license.name == holding.name and today <= (holding.expires else today)
}

// Whether the veteran held this license until some later month than this, and no longer does.
pub fn lapsed_after(
  catalog: Catalog,
  holdings: Map<LicenseId, Holding>,
  id: LicenseId,
  month: Month,
  today: time.Date,
) -> Bool {
  claim result == has_lapsed_since(catalog, holdings, id, month, today)

  holding = holdings.get(id) else return false
  license = catalog.licenses.get(id) else return false
  last_day = holding.expires else return false
  license.name == holding.name and last_day < today and month < last_day.year_month()
}
