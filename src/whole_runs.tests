// Takes scores from commission to payment by drawn steps, beside a plain model of SPEC.md and of
// the hold and the estimate in NOTES.md.
import calls { Edit }
import random { Rng }
import server/scenarios { TestClient, kill, start }
import ../share/grades { Grade }
import ../share/rates { Rates, starting_rates }
import ./commissions
import ./house { House, finishing_full, finishing_sample, locking }
import ./main { play }
import ./overview
import ./payments
import ./people { invited }
import ./rate_card
import ./reviews
import ./score { Tolerance }
import ./scores
import ./settling
import ./desk

// These have odd cents, so that most fees need rounding.
const agreed_rates = Rates { ..starting_rates, open: 7.01, light: 11.99, crowded: 41.37 }
const agreed_cents = [701, 1199, 1800, 2600, 4137]

// One person's grades, by page, as the test has given them.
data Grader { client: TestClient, id: Text, cents: Map<Int, Int> = Map() }

fn Grader.grade_a_run(edit self, edit rng: Rng, id: Str, pages: [Int]) {
  (from, grade) = (rng.below(pages.size), rng.below(5))
  run = pages[from..min(from + 1 + rng.below(3), pages.size)]
  @client.send(Server.desk.set_grade(id, run[0], run[run.size - 1], Grade.all[grade]))
  for page in run { @cents[page] = agreed_cents[grade] }
}

// What they say that these pages are worth, or none if they haven't graded them all.
fn Grader.value(self, pages: [Int]) -> Int? {
  var sum = 0
  for page in pages { sum += try @cents.get(page) }
  sum
}

fn pages_up_to(count: Int) -> List<Int> { List.filled_by(count, i => i + 1) }

// Each page counts at its price in the first of `known` that has one, or else at C.
fn expect_estimate(client: TestClient, page_count: Int, known: [Map<Int, Int>]) {
  var sum = 0
  for page in 1..=page_count {
    sum += known.filter_map(cents => cents.get(page)).first() else agreed_cents[2]
  }

  expect client.send(Server.overview.scores()).map(row => (row.estimate, row.fee)) == [(sum, none)]
}

// Returns the number of pages that the score had when it was locked.
fn engrave(house: House, edit ann: Grader, edit rng: Rng, id: Str) -> Int {
  var page_count = 6
  loop {
    pages = pages_up_to(page_count)
    expect_estimate(ann.client, pages.size, [copy ann.cents])
    for other in [copy house.office, copy house.ed] { expect_estimate(other, pages.size, []) }
    match rng.below(6) {
      0 => {
        page_count = rng.between(1, 9)
        house.correct(id, page_count: page_count)
      }
      1 => {
        is_ready = ann.value(pages) is not none
        expect ann.client.post_call(locking(ann.client, id)).status()
          == if is_ready { 200 } else { 400 }
        if is_ready { return pages.size }
      }
      else => ann.grade_a_run(edit rng, id, pages)
    }
  }
}

// Two editors pass the score between them until one hands in. Returns that one. `sampled` has the
// prices that were handed in for the sample, once it's finished.
fn check(
  house: House,
  ann: Grader,
  edit editors: List<Grader>,
  edit rng: Rng,
  id: Str,
  pages: [Int],
  sampled: Map<Int, Int> = Map(),
) -> Grader {
  is_sample = house.office.send(Server.scores.one(id)).stage is :sampling
  loop {
    edit editor = editors[rng.below(2)]
    house.office.send(Server.commissions.change_editor(id, editor.id))
    editor.grade_a_run(edit rng, id, pages)
    if rng.chance(0.1) {
      kill()
      start([])
    }

    shown = editor.client.send(Server.scores.one(id)).pages
    expect shown.all(page => (page.by_engraver is none) == is_sample)
    unsealed = if is_sample { Map<Int, Int>() } else { copy ann.cents }
    expect_estimate(editor.client, shown.size, [copy sampled, copy editor.cents, copy unsealed])
    expect_estimate(ann.client, shown.size, [copy sampled, copy ann.cents])
    expect_estimate(house.office, shown.size, [copy sampled, unsealed])
    handing_in = if is_sample {
      finishing_sample(editor.client, id)
    } else {
      finishing_full(editor.client, id)
    }

    status = editor.client.post_call(handing_in).status()
    expect status == if editor.value(pages) is none { 400 } else { 200 }
    if editor.value(pages) is not none { return copy editor }
  }
}

// The least whole percentage of the editor's value that covers the differences.
fn gap_between(ann: Grader, editor: Grader, drawn: [Int]) -> Int {
  var differences = 0, percent = 0
  for page in drawn {
    prices = [ann.cents.get(page) else never, editor.cents.get(page) else never].sorted()
    differences += prices[1] - prices[0]
  }

  while percent * (editor.value(drawn) else never) < 100 * differences { percent += 1 }
  percent
}

test "however a score gets there, it's paid what the brief says" with scenarios {
  set_time_limit(5m)
  var rng = random.new(each(0..40))
  tolerance: Tolerance? = if each(false, true) { rng.below(101) } else { none }
  play(() => {
    (house, (flo, flo_id)) = (House(), invited("Flo", :editor))
    var ann = Grader { client: house.ann, id: house.ann_id }
    var editors: List<Grader> = [
      Grader { client: house.ed, id: house.ed_id },
      Grader { client: flo, id: flo_id },
    ]
    sample_size = rng.between(1, 4)
    _ = house.office.send(Server.rate_card.update(Edit.of(starting_rates, agreed_rates)))
    id = house.commission(house.trio(sample_size: sample_size, tolerance: tolerance))
    _ = house.office.send(Server.rate_card.update(Edit.of(agreed_rates, starting_rates)))

    pages = pages_up_to(engrave(house, edit ann, edit rng, id))
    drawn = house.drawn(id)
    expect drawn.size == min(sample_size, pages.size)
    checker = check(house, ann, edit editors, edit rng, id, drawn)
    by_editor = checker.value(drawn) else never
    (whole, by_engraver) = (ann.value(pages) else never, ann.value(drawn) else never)
    var due = (F64(whole * by_editor) / F64(by_engraver)).round().to_int() else never
    expect ann.client.send(Server.scores.one(id)).fee == due

    others = pages.filter(page => not drawn.has(page))
    gap = gap_between(ann, checker, drawn)
    var is_held = tolerance is some(most) and gap > most and not others.is_empty()
    shown = ann.client.send(Server.scores.one(id))
    expect shown.gap?.percent == tolerance.map(_ => gap) and (shown.stage is :held) == is_held
    if is_held and rng.chance(0.4) {
      house.office.send(Server.reviews.release(id, ""))
      is_held = false
    }

    if not is_held and (others.is_empty() or rng.chance(0.3)) {
      ann.client.send(Server.settling.accept(id))
    } else {
      if is_held and rng.chance(0.6) {
        house.office.send(Server.reviews.order_full(id, "Too far apart."))
      } else {
        ann.client.send(Server.settling.ask_for_full(id, ""))
      }

      finisher = check(house, ann, edit editors, edit rng, id, others, sampled: checker.cents)
      due = by_editor + (finisher.value(others) else never)
    }

    house.office.send(Server.payments.record(id, ""))
    expect ann.client.send(Server.scores.one(id)).fee == due and house.drawn(id) == drawn
    expect ann.client.send(Server.overview.scores()).map(row => (row.estimate, row.fee))
      == [(none, due)]
  })
}
