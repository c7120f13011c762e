// These tests break each rule in `State.rules` on purpose. The mutations never do, so nothing else
// would notice if a rule were weakened or removed.
import server/attachments
import ../share/grades { Grade }
import ../share/stages { Stage }
import ./fees { GradedPage }
import ./score { Details, Offer, Progress, Recount, Settlement, Terms, Tolerance }

// Ann engraves this score, and Ed checks it.
fn new_score() -> Score {
  Score {
    details: Details { title: "Trio", composer: "", page_count: 3 },
    terms: Terms { rates: starting_rates, sample_size: 2 },
    engraver_id: "ann",
    editor_id: "ed",
  }
}

fn at(progress: Progress) -> Score { Score { ..new_score(), progress } }

fn sheet(owner: Str, grades: [Grade]) -> Private<Sheet> {
  var filled = Sheet {}
  for i, grade in grades { filled.grades[i + 1] = grade }
  Private(owner, filled)
}

// Returns the name of the rule that stops `user_id` from making this edit to a State that has just
// this score, both graders' sheets for it and one choice of picture, or "" if none does. Mo is a
// manager, Ed is an editor, and anyone else is an engraver.
fn broken_rule(score: Score, user_id: Str, make_edit: fn(edit State)) -> Text {
  var before = State {}
  before.scores.insert("trio", score)
  before.sheets.insert(("trio", "ann"), sheet("ann", [:open, :light, :crowded]))
  before.sheets.insert(("trio", "ed"), sheet("ed", [:light, :moderate, :dense]))
  before.picture_choices.insert(("trio", 1, 0), 5)
  role = match user_id {
    "mo" => Role.manager
    "ed" => Role.editor
    else => Role.engraver
  }

  var after = copy before, tx = saved_state.fake_tx(user_id, Moment.epoch(), role.rank())
  make_edit(edit after)
  saved_state.run_rules(before, after, edit tx)
  if tx.broken_rule is some(broken) { "{broken.text()}" } else { "" }
}

test "only a manager can set someone else's name" {
  expect broken_rule(new_score(), each("ann", "mo"), db => db.names.put("ann", "Ann")) == ""
  expect broken_rule(new_score(), "ed", db => db.names.put("ann", "Ann"))
    == "only a manager can set someone else's name"
}

test "no score is erased" {
  expect broken_rule(new_score(), "mo", db => db.scores.remove("trio")) == "no score is erased"
}

test "only a manager changes the rate card" {
  raised = Rates { ..starting_rates, crowded: 99.00 }
  expect broken_rule(new_score(), "mo", db => { db.rate_card = raised }) == ""
  expect broken_rule(new_score(), each("ann", "ed"), db => { db.rate_card = raised })
    == "only a manager changes the rate card"
}

test "only a manager commissions a score, and it starts ungraded" {
  commissioned = with_line(new_score(), :commission, "mo")
  expect broken_rule(new_score(), "mo", db => db.scores.put("duo", commissioned)) == ""
  expect broken_rule(new_score(), each("ann", "ed"), db => db.scores.put("duo", new_score()))
    == "only a manager commissions a score, and it starts ungraded"
  expect broken_rule(new_score(), "mo", db => db.scores.put("duo", at(:withdrawn)))
    == "only a manager commissions a score, and it starts ungraded"
}

test "a score starts with the rate card's prices" {
  cheaper = Terms { rates: Rates { ..starting_rates, open: 1.00 }, sample_size: 2 }
  commissioned = with_line(Score { ..new_score(), terms: cheaper }, :commission, "mo")
  expect broken_rule(new_score(), "mo", db => db.scores.put("duo", commissioned))
    == "a score starts with the rate card's prices"
}

fn with_line(
  take score: Score,
  deed: Deed,
  by: Str,
  at: Moment = Moment.epoch(),
  remark: Remark = "",
  recount: Recount? = none,
) -> Score {
  score.history.push(Event { deed, by, at, remark, recount })
  score
}

table deed_between(was: Stage, now: Stage) -> Deed {
  :held         | :offered      => :release
  :full_grading | :settled      => :finish_full
  _             | :settled      => :accept
  _             | :grading      => :amend
  _             | :withdrawn    => :withdraw
  _             | :sampling     => :lock
  _             | :held         => :finish_sample
  _             | :offered      => :finish_sample
  _             | :full_grading => :ask_for_full
  _             | :paid         => :record_payment
}

fn broken_by_saving(was: Score, user_id: Str, now: Score) -> Text {
  broken_rule(was, user_id, db => db.scores.put("trio", now))
}

// This adds a line to the history, as a mutation would.
fn broken_by_edit(was: Score, user_id: Str, now: Score) -> Text {
  deed = if now.editor_id == was.editor_id {
    deed_between(was.stage(), now.stage())
  } else {
    :change_editor
  }

  counts = Recount { was: was.details.page_count, now: now.details.page_count }
  recount: Recount? = if counts.was == counts.now { none } else { counts }
  broken_by_saving(was, user_id, with_line(now, deed, user_id, recount: recount))
}

test "a score keeps its terms and its engraver" {
  cheaper = Rates { ..starting_rates, open: 1.00 }
  changed = each(
    Score { ..new_score(), terms: Terms { rates: cheaper, sample_size: 2 } },
    Score { ..new_score(), terms: Terms { rates: starting_rates, sample_size: 1 } },
    Score { ..new_score(), terms: Terms { rates: starting_rates, sample_size: 2, tolerance: 0 } },
    Score { ..new_score(), engraver_id: "bo" },
  )
  expect broken_by_edit(new_score(), "mo", changed) == "a score keeps its terms and its engraver"
}

const out_of_turn = "each step is taken once, in order, by the right person"

test "only a manager withdraws a score, and that's final" {
  expect broken_by_edit(at(:grading), "mo", at(:withdrawn)) == ""
  expect broken_by_edit(at(:grading), each("ann", "ed"), at(:withdrawn)) == out_of_turn
  expect broken_by_edit(at(:withdrawn), "mo", at(:grading)) == out_of_turn
}

fn broken_by_grading(score: Score, user_id: Str, grader_id: Str) -> Text {
  broken_rule(
    score,
    user_id,
    db => db.sheets.put(("trio", grader_id), Private(grader_id, Sheet {})),
  )
}

test "only their grader changes grades, and only until they're handed in" {
  rule = "only their grader changes grades, and only until they're handed in"
  expect broken_by_grading(at(:grading), "ann", "ann") == ""
  expect broken_by_grading(at(:grading), each("ed", "mo"), each("ann", "ed")) == rule
  expect broken_by_grading(at(each(:withdrawn, :sampling([1, 3]))), "ann", "ann") == rule
  expect broken_by_grading(at(:sampling([1, 3])), "ed", "ed") == ""
}

test "the sample is drawn once, when the engraver locks" {
  expect broken_by_edit(at(:grading), "ann", at(:sampling([3, 1]))) == ""
  expect broken_by_edit(at(:grading), each("ed", "mo"), at(:sampling([3, 1]))) == out_of_turn
  second_thoughts = at(each(:sampling([1, 2]), :grading, :withdrawn))
  expect broken_by_edit(at(:sampling([3, 1])), each("ann", "ed", "mo"), second_thoughts)
    == out_of_turn
}

test "a whole sample is drawn, and only once every page is graded" {
  rule = "a whole sample is drawn, and only once every page is graded"
  unfair = at(
    each(
      :sampling([1]),
      :sampling([1, 2, 3]),
      :sampling([2, 2]),
      :sampling([0, 1]),
      :sampling([1, 4]),
    )
  )
  expect broken_by_edit(at(:grading), "ann", unfair) == rule

  broken = broken_rule(at(:grading), "ann", db => {
    db.sheets.put(("trio", "ann"), sheet("ann", [:open, :light]))
    db.scores.put("trio", at(:sampling([1, 2])))
  })

  expect broken == rule
}

// Pages 1 and 3 were drawn, so the fee is 58 × 38 ÷ 46.
fn true_offer() -> Offer {
  pages: List<GradedPage> = [
    GradedPage { by_engraver: :open, in_sample: :light },
    GradedPage { by_engraver: :light, in_sample: none },
    GradedPage { by_engraver: :crowded, in_sample: :dense },
  ]
  Offer { pages, fee: 47_91 }
}

test "the fee on offer is scaled from the grades that were handed in" {
  rule = "the fee on offer is scaled from the grades that were handed in"
  sampling = at(:sampling([3, 1]))
  expect broken_by_edit(sampling, "ed", at(:offered(true_offer()))) == ""
  expect broken_by_edit(sampling, each("ann", "mo"), at(:offered(true_offer()))) == out_of_turn
  expect broken_by_edit(sampling, "ed", at(:offered(Offer { ..true_offer(), fee: 47_92 }))) == rule

  var forged = true_offer()
  match each(0..4) {
    0 => forged.pages[1].by_engraver = :open
    1 => forged.pages[0].in_sample = :open
    2 => forged.pages[1].in_sample = :moderate
    else => forged.pages.truncate(2)
  }

  forged.fee = fees.scaled_fee(starting_rates, forged.pages)
  expect broken_by_edit(sampling, "ed", at(:offered(forged))) == rule
}

fn settled(fee: Int, full_grades: List<Grade>? = none) -> Score {
  at(:settled(Settlement { offer: true_offer(), full_grades, fee }))
}

test "the engraver chooses once, and the offer is kept as it was" {
  (offered, in_full) = (at(:offered(true_offer())), at(:full_grading(true_offer())))
  for choice in [copy in_full, settled(47_91)] {
    expect broken_by_edit(offered, "ann", choice) == ""
    expect broken_by_edit(offered, each("ed", "mo"), choice) == out_of_turn
    expect broken_by_edit(choice, "ann", offered) == out_of_turn
  }

  expect broken_by_edit(in_full, "ann", settled(47_91)) == out_of_turn
  expect broken_by_edit(settled(47_91), "ann", in_full) == out_of_turn
  expect broken_by_edit(settled(47_91), "mo", settled(40_00)) == out_of_turn
  expect broken_by_edit(offered, "ann", at(:full_grading(Offer { ..true_offer(), fee: 1 })))
    == out_of_turn
}

test "an accepted fee is the one that was offered" {
  expect broken_by_edit(at(:offered(true_offer())), "ann", settled(58_00))
    == "an accepted fee is the one that was offered"
}

test "a full grading's fee is the sum of the editor's prices" {
  rule = "a full grading's fee is the sum of the editor's prices"
  in_full = at(:full_grading(true_offer()))
  expect broken_by_edit(in_full, "ed", settled(56_00, full_grades: [:light, :moderate, :dense]))
    == ""
  wrong = each(
    settled(47_91),
    settled(47_91, full_grades: [:light, :moderate, :dense]),
    settled(52_00, full_grades: [:open, :moderate, :dense]),
    settled(50_00, full_grades: [:light, :light, :dense]),
    settled(30_00, full_grades: [:light, :moderate]),
  )
  expect broken_by_edit(in_full, "ed", wrong) == rule
}

test "a manager records the payment of just what was settled, and that's final" {
  settlement = Settlement { offer: true_offer(), full_grades: none, fee: 47_91 }
  paid = at(:paid(settlement))
  expect broken_by_edit(settled(47_91), "mo", paid) == ""
  expect broken_by_edit(settled(47_91), each("ann", "ed"), paid) == out_of_turn
  expect broken_by_edit(settled(50_00), "mo", paid) == out_of_turn
  expect broken_by_edit(at(:offered(true_offer())), "mo", paid) == out_of_turn
  expect broken_by_edit(paid, "mo", settled(47_91)) == out_of_turn
}

test "only a manager changes a score's editor, or its details until the lock" {
  rule = "only a manager changes a score's editor, or its details until the lock"
  longer = Score { ..new_score(), details: Details { title: "Trio", composer: "", page_count: 4 } }
  altered = each(copy longer, Score { ..new_score(), editor_id: "flo" })
  expect broken_by_edit(new_score(), "mo", altered) == ""
  expect broken_by_edit(new_score(), each("ann", "ed"), altered) == rule
  expect broken_by_edit(at(:sampling([1, 2])), "mo", Score {
    ..longer,
    progress: :sampling([1, 2]),
  }) == rule
}

test "only the engraver changes pictures, and only until the lock" {
  rule = "only the engraver changes pictures, and only until the lock"
  picture = SavedFile { file: attachments.fake_file(), name: "1.png", media_type: "image/png" }
  (score, user_id, broken) = each(
    (at(:grading), "ann", ""),
    (at(:grading), "ed", rule),
    (at(:sampling([1, 2])), "ann", rule),
  )
  expect broken_rule(score, user_id, db => db.pictures.put(("trio", 1), picture)) == broken
}

test "a choice of picture gives way only to a later one by the engraver" {
  rule = "a choice of picture gives way only to a later one by the engraver"
  (score, user_id, number, broken) = each<(Score, Str, Int?, Str)>(
    (at(:grading), "ann", 6, ""),
    (at(:grading), "ann", 4, rule),
    (at(:grading), "ann", none, rule),
    (at(:grading), "ed", 6, rule),
    (at(:sampling([1, 2])), "ann", 6, rule),
  )
  expect broken_rule(score, user_id, db => {
    if number is some(next) {
      db.picture_choices.put(("trio", 1, 0), next)
    } else {
      db.picture_choices.remove(("trio", 1, 0))
    }
  }) == broken
}

test "a settled or withdrawn score keeps its editor" {
  rule = "a settled or withdrawn score keeps its editor"
  settlement = Settlement { offer: true_offer(), full_grades: none, fee: 47_91 }
  (score, broken) = each(
    (at(:sampling([1, 3])), ""),
    (at(:held(true_offer())), ""),
    (at(:offered(true_offer())), ""),
    (at(:full_grading(true_offer())), ""),
    (at(:settled(settlement)), rule),
    (at(:paid(settlement)), rule),
    (at(:withdrawn), rule),
  )
  expect broken_by_edit(score, "mo", Score { ..score, editor_id: "flo" }) == broken
}

// Dee was this score's editor, and has since been made an engraver.
fn given_to_dee(score: Score) -> Score { Score { ..score, editor_id: "dee" } }

test "an editor who has been demoted can't grade, or hand grades in" {
  (was, now) = each(
    (at(:sampling([3, 1])), at(:offered(true_offer()))),
    (at(:full_grading(true_offer())), settled(56_00, full_grades: [:light, :moderate, :dense])),
  )
  expect broken_by_grading(given_to_dee(was), "dee", "dee")
    == "only their grader changes grades, and only until they're handed in"
  expect broken_by_edit(given_to_dee(was), "dee", given_to_dee(now)) == out_of_turn
}

test "a score's history is only added to" {
  was = with_line(with_line(new_score(), :commission, "mo"), :amend, "mo")
  var now = Score { ..was, progress: :withdrawn }
  expect broken_by_edit(was, "mo", now) == ""
  match each(0..6) {
    0 => now.history.clear()
    1 => now.history.truncate(1)
    2 => now.history.reverse()
    3 => now.history[0].by = "ed"
    4 => now.history[1].at = Moment.epoch() + 1h
    else => now.history[1].remark = "As agreed."
  }

  expect broken_by_edit(was, "mo", now) == "a score's history is only added to"
}

test "each change to a score adds a line that says who did what, and when" {
  (withdrawn, handed_over) = (at(:withdrawn), Score { ..new_score(), editor_id: "flo" })
  retitled = Details { title: "Duo", composer: "", page_count: 3 }
  untrue = each(
    copy withdrawn,
    copy handed_over,
    with_line(withdrawn, :withdraw, "ann"),
    with_line(withdrawn, :withdraw, "mo", at: Moment.epoch() + 1h),
    with_line(withdrawn, :amend, "mo"),
    with_line(with_line(withdrawn, :lock, "ann"), :withdraw, "mo"),
    with_line(new_score(), :record_payment, "mo"),
    with_line(Score { ..handed_over, details: retitled }, :amend, "mo"),
  )
  expect broken_by_saving(new_score(), "mo", untrue)
    == "each change to a score adds a line that says who did what, and when"
}

test "a line gives the old and new page counts just when the count has changed" {
  page_count = each(2, 3, 4)
  recount: Recount? = if each(false, true) {
    Recount { was: each(2, 3, 4), now: each(2, 3, 4) }
  } else {
    none
  }

  corrected = Score { ..new_score(), details: Details { title: "Duo", composer: "", page_count } }
  due: Recount? = if page_count == 3 { none } else { Recount { was: 3, now: page_count } }
  expect broken_by_saving(new_score(), "mo", with_line(corrected, :amend, "mo", recount: recount))
    == if recount == due {
      ""
    } else {
      "a line gives the old and new page counts just when the count has changed"
    }
}

// ## Held fees

// The differences in `true_offer` are 4 and 12 against the editor's 38, which is a gap of 43%.
fn with_tolerance(tolerance: Tolerance?, progress: Progress) -> Score {
  Score { ..at(progress), terms: Terms { ..new_score().terms, tolerance } }
}

fn over_tolerance(progress: Progress) -> Score { with_tolerance(42, progress) }

const wrong_hold =
  "a fee is held just when its gap is over the tolerance, and some page wasn't drawn"

test "a fee is held just when its gap is over the tolerance" {
  (tolerance, is_due) = each<(Tolerance?, Bool)>((42, true), (43, false), (none, false))
  sampling = with_tolerance(tolerance, :sampling([3, 1]))
  expect broken_by_edit(sampling, "ed", with_tolerance(tolerance, :held(true_offer())))
    == if is_due { "" } else { wrong_hold }
  expect broken_by_edit(sampling, "ed", with_tolerance(tolerance, :offered(true_offer())))
    == if is_due { wrong_hold } else { "" }
}

test "a fee isn't held if every page was drawn" {
  terms = Terms { rates: starting_rates, sample_size: 3, tolerance: 0 }
  sampling = Score { ..at(:sampling([1, 2, 3])), terms }
  var exact = Offer { ..true_offer(), fee: 56_00 }
  exact.pages[1].in_sample = :moderate
  expect broken_by_edit(sampling, "ed", Score { ..sampling, progress: :offered(exact) }) == ""
  expect broken_by_edit(sampling, "ed", Score { ..sampling, progress: :held(exact) }) == wrong_hold
}

test "a held fee is the scaled one, and only the editor's hand-in holds it" {
  (sampling, held) = (over_tolerance(:sampling([3, 1])), over_tolerance(:held(true_offer())))
  expect broken_by_edit(sampling, "ed", over_tolerance(:held(Offer { ..true_offer(), fee: 47_92 })))
    == "the fee on offer is scaled from the grades that were handed in"
  expect broken_by_edit(sampling, each("ann", "mo"), held) == out_of_turn
  expect broken_by_edit(over_tolerance(:offered(true_offer())), each("ann", "ed", "mo"), held)
    == out_of_turn
}

test "nobody accepts or pays a held fee" {
  settlement = Settlement { offer: true_offer(), full_grades: none, fee: 47_91 }
  taken = over_tolerance(each(:settled(copy settlement), :paid(copy settlement)))
  expect broken_by_edit(over_tolerance(:held(true_offer())), each("ann", "ed", "mo"), taken)
    == out_of_turn
}

test "only a manager who didn't engrave the score releases its fee, and unchanged" {
  (held, offered) = (over_tolerance(:held(true_offer())), over_tolerance(:offered(true_offer())))
  expect broken_by_edit(held, "mo", offered) == ""
  expect broken_by_edit(held, each("ann", "ed"), offered) == out_of_turn
  expect broken_by_edit(engraved_by_mo(held), "mo", engraved_by_mo(offered)) == out_of_turn
  expect broken_by_edit(held, "mo", over_tolerance(:offered(Offer { ..true_offer(), fee: 47_90 })))
    == out_of_turn
}

fn engraved_by_mo(score: Score) -> Score { Score { ..score, engraver_id: "mo" } }

test "a manager orders a full grading only of a held fee, with a reason, and in their own name" {
  (held, in_full) =
    (over_tolerance(:held(true_offer())), over_tolerance(:full_grading(true_offer())))
  ordered = with_line(in_full, :order_full, "mo", remark: "Too far apart.")
  expect broken_by_saving(held, "mo", ordered) == "" and broken_by_edit(held, "ann", in_full) == ""
  expect broken_by_saving(over_tolerance(:offered(true_offer())), "mo", ordered) == out_of_turn
  expect broken_by_edit(held, "ed", in_full) == out_of_turn
  expect broken_by_edit(held, "mo", over_tolerance(:full_grading(Offer { ..true_offer(), fee: 1 })))
    == out_of_turn
  expect broken_by_saving(held, "mo", with_line(in_full, :order_full, "mo", remark: " "))
    == "the house gives a reason for a full grading that it orders"

  untrue_line = "each change to a score adds a line that says who did what, and when"
  expect broken_by_saving(held, "mo", with_line(in_full, :ask_for_full, "mo", remark: "Why not?"))
    == untrue_line
  expect broken_by_saving(engraved_by_mo(held), "mo", engraved_by_mo(ordered)) == untrue_line
}
