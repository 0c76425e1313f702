// These tests break each rule on purpose. The mutations never do, so nothing else would notice if a
// rule were weakened or removed.

fn recorder(name: item.ItemName) -> Item {
  Item { kind: :recorder, name, description: "", tape: :red }
}

fn sample_state() -> State {
  var sample = State {}
  sample.items.insert("heron", recorder("Heron"))
  sample
}

// Returns the rule that this edit breaks, or "" if it's allowed. Only "keeper" is a keeper.
fn broken_by(user_id: Str, make_edit: fn(edit State)) -> Text {
  role: Role = if user_id == "keeper" { :keeper } else { :reporter }
  before = sample_state()
  var after = copy before, tx = saved_state.fake_tx(user_id, Moment.epoch(), role.rank())
  make_edit(edit after)
  saved_state.run_rules(before, after, edit tx)
  if tx.broken_rule is some(rule) { "{rule.text()}" } else { "" }
}

test "only a keeper can set someone else's name" {
  expect broken_by(each("ann", "keeper"), db => db.names.put("ann", "Ann")) == ""
  expect broken_by("bo", db => db.names.put("ann", "Ann")).contains("someone else's name")
}

test "only a keeper can change the equipment" {
  id = each("heron", "wren")
  expect broken_by("keeper", db => db.items.put(id, recorder("Wren"))) == ""
  expect broken_by("ann", db => db.items.put(id, recorder("Wren"))).contains("the equipment")
  expect broken_by("ann", db => db.items.remove("heron")).contains("the equipment")
}
