import ../share/rates { starting_rates }

// A page is worth 8, 12, 18, 26 or 38 euros. The editor's letters have a dash for a page that
// wasn't drawn.
fn graded(engraver: Str, editor: Str) -> List<GradedPage> {
  List.filled_by(engraver.size, i => GradedPage {
    by_engraver: lettered(engraver[i]) else panic("not a grade"),
    in_sample: lettered(editor[i]),
  })
}

fn fee(engraver: Str, editor: Str, rates: Rates = starting_rates) -> Cents {
  scaled_fee(rates, graded(engraver, editor))
}

fn lettered(letter: u8) -> Grade? { Grade.all.first_where(grade => grade.letter[0] == letter) }

test "the whole fee is scaled by the editor's value over the engraver's" {
  expect fee("ABCDEE", "-B--E-") == 140_00
  expect fee("ABCDEE", "-B--D-") == 106_40  // 140 × 38 ÷ 50
  expect fee("ABCDEE", "B-D---") == 204_62  // 140 × 38 ÷ 26 is 204.615…
  expect fee("ABCDEE", "--C-D-") == 110_00  // 140 × 44 ÷ 56
}

test "it's the sample's totals that are compared, so differences can cancel out" {
  expect fee("AEC", "EA-") == 64_00
}

test "a sample of every page gives the exact sum" {
  expect fee("ABC", "BBE") == 62_00
  expect exact_fee(starting_rates, [:light, :light, :crowded]) == 62_00
}

test "half a cent goes to the engraver, and less than half doesn't" {
  pennies = Rates {
    currency: :eur,
    open: 0.01,
    light: 0.02,
    moderate: 0.03,
    dense: 0.04,
    crowded: 0.05,
  }

  expect fee("BC", "A-", rates: pennies) == 3  // 5 × 1 ÷ 2
  expect fee("CD", "A-", rates: pennies) == 2  // 7 × 1 ÷ 3
}

// NOTES.md asks whether there should be one.
test "a scaled fee has no ceiling" {
  expect fee("AEE", "E--") == 399_00  // Three crowded pages would cost 114.
}

test "the longest score at the most extreme prices doesn't overflow" {
  steep = Rates { ..starting_rates, open: 0.01, crowded: 10_000.00 }
  editor = "E".repeat(50) + "-".repeat(1_950)
  expect fee("E".repeat(2_000), editor, rates: steep) == 2_000_000_000
  expect fee("A".repeat(50) + "E".repeat(1_950), editor, rates: steep) == 1_950_000_050_000_000
}

// ## The gap

fn gap_between(engraver: Str, editor: Str, rates: Rates = starting_rates) -> (Cents, Int) {
  Gap { differences, percent } = gap(rates, graded(engraver, editor))
  (differences, percent)
}

test gap_between {
  "DDDDDD", "D--D--" => (0, 0)
  "DDDDDD", "C--D--" => (8_00, 19)   // 18.18… is rounded up.
  "DDDDDD", "-B--E-" => (26_00, 52)  // This is exact, so it isn't.
  "DDDDDD", "----EE" => (24_00, 32)
  "DDDDDD", "AA----" => (36_00, 225)
  "AEC", "EA-"       => (60_00, 131)  // The totals agree, but the pages don't.
}

test "a cent of difference is a gap, and the widest one doesn't overflow" {
  steep = Rates { ..starting_rates, open: 0.01, dense: 9_999.99, crowded: 10_000.00 }
  undrawn = "-".repeat(1_950)
  expect gap_between("E".repeat(2_000), "D" + "E".repeat(49) + undrawn, rates: steep) == (1, 1)
  expect gap_between("E".repeat(2_000), "A".repeat(50) + undrawn, rates: steep)
    == (49_999_950, 99_999_900)
}
