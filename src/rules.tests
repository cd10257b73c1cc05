// These tests break each rule on purpose. The mutations never do, so nothing else would notice if a
// rule were weakened or removed.

// Pia's poem has 40 lines, of which 10 are free.
fn low_tide() -> Poem {
  Poem { title: "Low Tide", collection: "", poet_id: "pia", length: 40, free_percent: 25 }
}

fn sample_state() -> State {
  var sample = State {}
  sample.poems.insert("tide", low_tide())
  sample
}

table role_of(user_id: Str) -> Role {
  "ed"           => :editor
  "pia" or "raj" => :poet
  else           => :applicant
}

// Returns the name of the rule that stops `user_id` from making this edit, if any does.
fn broken_by(user_id: Str, make_edit: fn(edit State)) -> Text? {
  before = sample_state()
  var after = copy before
  var tx = saved_state.fake_tx(user_id, Moment.epoch(), role_of(user_id).rank())
  make_edit(edit after)
  saved_state.run_rules(before, after, edit tx)
  tx.broken_rule.map(rule => "{rule.text()}")
}

test "only an editor sets someone else's name" {
  rule = "only an editor sets someone else's name"
  expect broken_by(each("ann", "ed"), db => db.names.put("ann", "Ann")) is none
  expect broken_by("pia", db => db.names.put("ann", "Ann")) == rule
}

test "only an editor changes a poem, and nobody removes one" {
  rule = "only an editor changes a poem, and nobody removes one"
  all_free = Poem { ..low_tide(), free_percent: 100 }
  expect broken_by("ed", db => db.poems.put("tide", all_free)) is none
  expect broken_by(each("pia", "ann"), db => db.poems.put(each("tide", "new"), all_free)) == rule
  expect broken_by("ed", db => db.poems.remove("tide")) == rule
}
