// The arithmetic of a fee.
import ../share/grades { Grade }
import ../share/rates { Cents, Rates }

// `in_sample` is the editor's grade, for a page that was drawn.
pub data GradedPage { by_engraver: Grade, in_sample: Grade? }

// What the engraver says that the whole score is worth.
pub fn claimed_value(rates: Rates, pages: [GradedPage]) -> Cents {
  pages.sum(page => rates.price(page.by_engraver))
}

pub fn engravers_sample_value(rates: Rates, pages: [GradedPage]) -> Cents {
  pages.sum(page => if page.in_sample is not none { rates.price(page.by_engraver) } else { 0 })
}

pub fn editors_sample_value(rates: Rates, pages: [GradedPage]) -> Cents {
  pages.sum(page => if page.in_sample is some(grade) { rates.price(grade) } else { 0 })
}

pub fn scaled_fee(rates: Rates, pages: [GradedPage]) -> Cents {
  require pages.any(page => page.in_sample is not none)

  spec drawn = pages.filter(page => page.in_sample is not none)
  spec whole = pages.sum(page => rates.price(page.by_engraver))
  spec engravers = drawn.sum(page => rates.price(page.by_engraver))
  spec editors = drawn.sum(page => rates.price(page.in_sample else page.by_engraver))

  // It's whole × editors ÷ engravers to the nearest cent, and half a cent goes to the engraver.
  claim -engravers < 2 * (result * engravers - whole * editors) <= engravers

  // The fee only falls if the editor values the sample lower, and only rises if they value it
  // higher. So when the two agree, not a cent is lost to rounding.
  claim if editors >= engravers { result >= whole }
  claim if editors <= engravers { result <= whole }

  // The engraver always gets at least what the editor says that the drawn pages alone are worth.
  claim result >= editors

  (by_editor, by_engraver) =
    (editors_sample_value(rates, pages), engravers_sample_value(rates, pages))
  prove by_editor == editors and by_engraver == engravers
  prove 1 <= engravers <= whole
  scale(claimed_value(rates, pages), by_editor, by_engraver)
}

fn scale(amount: Cents, numerator: Cents, denominator: Cents) -> Cents {
  (2 * amount * numerator + denominator) / (2 * denominator)
}

// How far apart the graders were on the sample. `differences` is added up page by page, so that
// one page can't cancel out another. `percent` is that over the editor's value for the sample.
pub data Gap { differences: Cents, percent: Int }

pub fn gap(rates: Rates, pages: [GradedPage]) -> Gap {
  require pages.any(page => page.in_sample is not none)

  claim is_the_gap(result, rates, pages)

  // No disagreement is hidden, whether by rounding or by one the other way.
  claim (result.percent == 0)
    == pages.all(page => page.in_sample is none or page.in_sample == page.by_engraver)

  differences = pages.sum(page => {
    by_editor = page.in_sample else return 0
    (rates.price(by_editor) - rates.price(page.by_engraver)).abs()
  })

  Gap { differences, percent: (100 * differences).ceil_div(editors_sample_value(rates, pages)) }
}

pub spec fn is_the_gap(found: Gap, rates: Rates, pages: [GradedPage]) -> Bool {
  drawn = pages.filter(page => page.in_sample is not none)
  editors = drawn.sum(page => rates.price(page.in_sample else page.by_engraver))
  differences = drawn.sum(page => {
    (one, other) =
      (rates.price(page.by_engraver), rates.price(page.in_sample else page.by_engraver))
    max(one, other) - min(one, other)
  })

  found.differences == differences
    and (found.percent - 1) * editors < 100 * differences <= found.percent * editors
}

// The fee after a full grading.
pub fn exact_fee(rates: Rates, grades: [Grade]) -> Cents { grades.sum(grade => rates.price(grade)) }
