// The stored data, and the rules that every change to it has to pass.
import server/private_rows { Private }
import server/saved_state { Tx }
import server/store
import ./catalog { Catalog }
import ./integrity { has_no_cycle, has_no_missing_reference, names_no_license }
import ./profile { Profile }

// Whoever joins has role 0, and a higher role includes the lower ones.
pub const counselor_role = 1
pub const admin_role = 2

pub type State {
  pub catalog: Catalog = Catalog(),
  pub profiles: store.Table<Text, Private<Profile>> = store.Table(),  // by member
}

pub State is store.Tables

pub const database = saved_state.Database<State>.new()

pub fn State.remove_member(edit self, edit tx: Tx, _member_id: Str) {
  State { catalog: _, profiles: _ } = self  // A new table won't compile until it's listed here.
  @profiles.remove(tx.user_id)
}

pub State is saved_state.Stored {
  keeps_members = true

  fn rules(before: State, after: State, edit tx: Tx) {
    // A new table won't compile until it's listed here.
    State { catalog, profiles } = after

    kept_only_counselors = tx.keeps_rule(
      "only counselors change the catalog",
      tx.role >= counselor_role or catalog.is_unchanged_from(before.catalog),
    )
    proved require kept_only_counselors

    only_own_profile = profiles.all_changes(before.profiles, (member, _, saved) => {
      member == tx.user_id and (saved?.owner else member) == member
    })

    kept_own_profile = tx.keeps_rule("a member changes only their own profile", only_own_profile)
    proved require kept_own_profile

    // Each stands alone, since saved data may be older than one of them. The `if` leaves out the
    // tests that break a rule on purpose.
    if not tx.skips_proof {
      proved require if has_no_missing_reference(before.catalog) {
        has_no_missing_reference(catalog)
      }

      proved require if has_no_cycle(before.catalog) { has_no_cycle(catalog) }
      proved require if names_no_license(before.catalog) { names_no_license(catalog) }
    }
  }
}
