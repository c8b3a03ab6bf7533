// The stored data, and the rules that every change to it has to pass.
import server/private_rows { Private }
import server/saved_state { Tx }
import server/store
import ./catalog { Catalog }
import ./integrity { is_sound }
import ./profile { Profile }

// Whoever joins has role 0, and a higher role includes the lower ones.
pub const counselor_role = 1
pub const admin_role = 2

pub type State {
  pub catalog: Catalog = Catalog(),
  pub profiles: store.Table<Text, Private<Profile>> = store.Table(),  // by member
}

pub State is store.Tables

pub const database = saved_state.Database<State>.new()

pub fn State.remove_member(edit self, edit tx: Tx, _member_id: Str) {
  State { catalog: _, profiles: _ } = self  // A new table won't compile until it's listed here.
  @profiles.remove(tx.user_id)
}

pub State is saved_state.Stored {
  keeps_members = true

  fn rules(before: State, after: State, edit tx: Tx) {
    // A new table won't compile until it's listed here.
    State { catalog, profiles } = after

    tx.guard_rule(
      "only counselors change the catalog",
      tx.role >= counselor_role or catalog.is_unchanged_from(before.catalog),
    )

    only_own_profile = profiles.all_changes(before.profiles, (member, _, saved) => {
      member == tx.user_id and (saved?.owner else member) == member
    })

    tx.guard_rule("a member changes only their own profile", only_own_profile)

    // The `if` leaves out the tests that break a rule on purpose.
    if not tx.skips_proof {
      proved require if is_sound(before.catalog) { is_sound(catalog) }
    }
  }
}
