// What the routes under /me share.
import error
import time
import server/http { Request, Response, SignedIn }
import /src/access
import /src/catalog { Catalog }
import /src/profile { Profile }
import /src/state { database }

pub type Veteran = SignedIn<Text>

// Runs `look` on the catalog, the caller's profile and today's date.
pub fn read<T: Copy + Owned>(
  caller: Veteran,
  request: Request,
  look: pure fn(Catalog, Profile, time.Date) -> T fails error.Error,
) -> T {
  today = time.date(Clock.now())
  database.read(request, state => look(state.catalog, access.own_profile(state, caller), today))
}

// The same for a change, which is checked and saved in one transaction.
pub fn write(
  caller: Veteran,
  request: Request,
  change: pure fn(Catalog, edit Profile, time.Date) -> Response fails error.Error,
) -> Response {
  database.write(request, caller, (state, tx) => {
    access.edit_own_profile(
      edit state,
      tx,
      (catalog, profile) => change(catalog, edit profile, time.date(tx.now)),
    )
  })
}
