// These tests break each rule in `State.rules` on purpose. The routes never do, so nothing else
// would notice if a rule were weakened or removed.
import ./catalog { Entry }
import ./entries { Skill }

fn is_allowed(user_id: Str, role: Int, make_edit: fn(edit State)) -> Bool {
  before = State {}
  var after = copy before, tx = saved_state.fake_tx(user_id, Moment.epoch(), role)
  make_edit(edit after)
  saved_state.run_rules(before, after, edit tx)
  tx.broken_rule is none
}

test "only counselors change the catalog" {
  role = each(0, counselor_role, admin_role)
  skill = Skill { name: "Welding" }
  expect is_allowed("ann", role, state => Skill.put(edit state.catalog, "welding", skill))
    == (role > 0)
}

test "a member changes only their own profile" {
  (member, owner, role) = (each("ann", "bo"), each("ann", "bo"), each(0, admin_role))
  expect is_allowed("ann", role, state => state.profiles.put(member, Private(owner, Profile())))
    == (member == "ann" and owner == "ann")
}

test "a removed member's profile is deleted, and nobody else's is" {
  var state = State {}, tx = saved_state.fake_tx("ann", Moment.epoch())
  for owner in ["ann", "bo"] { state.profiles.put(owner, Private(owner, Profile())) }
  state.remove_member(edit tx, "ann")
  expect state.profiles.all().keys() == ["bo"]
}
