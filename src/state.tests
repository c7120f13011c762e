// These tests break each rule in `State.rules` on purpose. The mutations never do, so nothing else
// would notice if a rule were weakened or removed.
import ./score { Details }

// Ann engraves this score, and Ed checks it.
fn new_score() -> Score {
  Score {
    details: Details { title: "Trio", composer: "", page_count: 3 },
    engraver_id: "ann",
    editor_id: "ed",
  }
}

// Returns the name of the rule that stops `user_id` from making this edit to a State that has just
// this score, or "" if none does. Mo is the manager.
fn broken_rule(score: Score, user_id: Str, make_edit: fn(edit State)) -> Text {
  var before = State {}
  before.scores.insert("trio", score)
  role = match user_id {
    "mo" => Role.manager
    "ed" => Role.editor
    else => Role.engraver
  }

  var after = copy before, tx = saved_state.fake_tx(user_id, Moment.epoch(), role.rank())
  make_edit(edit after)
  saved_state.run_rules(before, after, edit tx)
  if tx.broken_rule is some(broken) { "{broken.text()}" } else { "" }
}

test "only a manager can set someone else's name" {
  expect broken_rule(new_score(), each("ann", "mo"), db => db.names.put("ann", "Ann")) == ""
  expect broken_rule(new_score(), "ed", db => db.names.put("ann", "Ann"))
    == "only a manager can set someone else's name"
}

test "no score is erased" {
  expect broken_rule(new_score(), "mo", db => db.scores.remove("trio")) == "no score is erased"
}

test "only a manager changes the rate card" {
  raised = Rates { ..starting_rates, crowded: 99.00 }
  expect broken_rule(new_score(), "mo", db => { db.rate_card = raised }) == ""
  expect broken_rule(new_score(), each("ann", "ed"), db => { db.rate_card = raised })
    == "only a manager changes the rate card"
}
