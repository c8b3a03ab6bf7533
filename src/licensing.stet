// Which licenses a veteran holds, or has let lapse. Neither experience nor training has any part in
// that.
import time
import ./catalog { Catalog }
import ./entries { LicenseId }
import ./months { Month }
import ./profile { Holding }

pub spec fn is_held(
  catalog: Catalog,
  holdings: Map<LicenseId, Holding>,
  id: LicenseId,
  today: time.Date,
) -> Bool {
  holdings.get(id) is some(recorded)
    and catalog.licenses.row(id)?.name == recorded.name
    and if recorded.expires is some(last_day) { today <= last_day }
}

// The veteran's record of this license has its current name and has expired. Its last day was in a
// later month than `finished`, in which they finished a course for it.
pub spec fn is_lapsed_since(
  catalog: Catalog,
  holdings: Map<LicenseId, Holding>,
  id: LicenseId,
  finished: Month,
  today: time.Date,
) -> Bool {
  holdings.get(id) is some(recorded)
    and catalog.licenses.row(id)?.name == recorded.name
    and recorded.expires is some(last_day)
    and last_day < today
    and finished.year * 12 + finished.month < last_day.year * 12 + last_day.month
}

// A license that a counselor has renamed has to be recorded again, since the id may now stand for
// another one.
fn current_holding(
  catalog: Catalog,
  holdings: Map<LicenseId, Holding>,
  id: LicenseId,
) -> read Holding? {
  holding = try holdings.get(id)
  is_current = try catalog.licenses.read(id, license => license.name == holding.name)
  if is_current { holding } else { none }
}

pub fn holds_license(
  catalog: Catalog,
  holdings: Map<LicenseId, Holding>,
  id: LicenseId,
  today: time.Date,
) -> Bool {
  claim result == is_held(catalog, holdings, id, today)

  holding = current_holding(catalog, holdings, id) else return false
  today <= (holding.expires else today)
}

pub fn has_lapsed_since(
  catalog: Catalog,
  holdings: Map<LicenseId, Holding>,
  id: LicenseId,
  finished: Month,
  today: time.Date,
) -> Bool {
  claim result == is_lapsed_since(catalog, holdings, id, finished, today)

  last_day = current_holding(catalog, holdings, id)?.expires else return false
  last_day < today and finished < last_day.year_month()
}
