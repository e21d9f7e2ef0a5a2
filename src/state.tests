// These tests break each rule in `State.rules` on purpose. The mutations never do, so nothing else
// would notice if a rule were weakened or removed.

const librarian = "lena"

// Returns the name of the rule that stops `user_id` from making this edit.
fn broken_rule(user_id: Str, make_edit: fn(edit State)) -> Text? {
  before = State {}
  role = if user_id == librarian { Role.staff } else { Role.member }
  var after = copy before, tx = saved_state.fake_tx(user_id, Moment.epoch(), role.rank())
  make_edit(edit after)
  saved_state.run_rules(before, after, edit tx)
  tx.broken_rule.map(broken => "{broken.text()}")
}

test "only librarians can set someone else's name" {
  expect broken_rule(each("ann", librarian), db => db.names.put("ann", "Ann")) is none
  expect broken_rule("bo", db => db.names.put("ann", "Ann"))
    == "only librarians can set someone else's name"
  expect broken_rule("bo", db => db.introductions.put("ann", "Zlín"))
    == "only librarians can set someone else's name"
}

test "only librarians keep the records" {
  (work, rule) = (Work { composer: "Suk", title: "Asrael" }, "only librarians keep the records")
  expect broken_rule(librarian, db => db.works.put("asrael", work)) is none
  expect broken_rule("ann", db => db.works.put("asrael", work)) == rule
  expect broken_rule("ann", db => db.memberships.put("ann", "zlin")) == rule

  orchestra = Private("zlin", Orchestra { name: "Zlín" })
  expect broken_rule("ann", db => db.orchestras.put("zlin", orchestra)) == rule
}
