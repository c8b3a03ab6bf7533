// The only ways to open a veteran's profile. Each opens the caller's own.
import server/http
import server/private_rows { Private, Reader }
import server/saved_state { Tx }
import ./catalog { Catalog }
import ./profile { Profile }
import ./state { State }

pub fn reader_for(caller: http.SignedIn<Text>) -> Reader {
  claim result.owner == caller.id

  private_rows.read_as(caller.id)
}

pub fn reader_in(tx: Tx) -> Reader {
  claim result.owner == tx.user_id

  private_rows.read_as(tx.user_id)
}

// A member who hasn't saved anything has an empty profile.
fn open(state: State, reader: Reader) -> Profile {
  stored = state.profiles.get(reader.owner) else return Profile()
  stored.read(reader) else panic("a profile is stored under its owner's id")
}

pub fn own_profile(state: State, caller: http.SignedIn<Text>) -> Profile {
  open(state, reader_for(caller))
}

pub fn edit_own_profile<R: Owned, E>(
  edit state: State,
  tx: Tx,
  change: fn(Catalog, edit Profile) -> R fails E,
) -> R fails E {
  var profile = open(state, reader_in(tx))
  outcome = change(state.catalog, edit profile)
  state.profiles.put(tx.user_id, Private(tx.user_id, profile))
  outcome
}

// Saving or deleting another member's profile makes no difference to the one that the caller gets.
// Nothing calls this, but it's proved. The handlers under /me are given nothing else but the
// catalog and the date, since package.stet keeps the database from them.
pub fn other_profiles_are_hidden(
  edit state: State,
  caller: http.SignedIn<Text>,
  other: Text,
  saved: Private<Profile>?,
) -> ProofOnly<Bool> fails nothing {
  claim result

  if other == caller.id { return proof_only(true) }
  before = own_profile(state, caller)
  if saved is some(row) { state.profiles.put(other, row) } else { state.profiles.remove(other) }
  proof_only(identical(before, own_profile(state, caller)))
}
