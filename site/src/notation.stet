// How grades, stages and money are shown.
import locale
import ../../share/grades { Grade }
import ../../share/rates { Cents, Currency, Rates }
import ../../share/stages { Stage }

pub fn money(amount: Cents, currency: Currency) -> Text {
  locale.money_minor(amount, currency.code)
}

pub fn signed_money(amount: Cents, currency: Currency) -> Text {
  "{if amount < 0 { "−" } else { "+" }}{money(amount.abs(), currency)}"
}

// A grade's letter, on its color.
pub view GradeMark(grade: Grade) {
  <span class="grade-mark grade-{grade.name}">{grade.letter}</span>
}

// A grade with its name and its price.
pub view Verdict(grade: Grade, rates: Rates) {
  <span class="verdict">
    <GradeMark grade={grade}/>
    <span class="wide-only">" {grade.label} "</span>
    <span class="muted number">{money(rates.price(grade), rates.currency)}</span>
  </span>
}

table tone(stage: Stage) -> HtmlName {
  :grading or :withdrawn     => "idle"
  :sampling or :full_grading => "primary"
  :held                      => "danger"
  :offered                   => "warning"
  :settled or :paid          => "success"
}

pub view StageBadge(stage: Stage) { <span class="badge {tone(stage)}">{stage.label}</span> }

pub view PriceList(rates: Rates) {
  <dl class="facts prices">
    for grade in Grade.all {
      <div>
        <dt><GradeMark grade={grade}/> {grade.label}</dt>
        <dd class="number">{money(rates.price(grade), rates.currency)}</dd>
      </div>
    }
  </dl>
}

// The notes of a specimen, as steps down from the staff's top line.
table melody(grade: Grade) -> List<Int> {
  :open     => [5, 3]
  :light    => [6, 4, 5, 3]
  :moderate => [7, 5, 4, 3, 4, 6, 5, 3]
  :dense    => [6, 4, 3, 5, 4, 2, 3, 5, 6, 4, 5, 3]
  :crowded  => [2, 1, 3, 2, 0, 2, 1, 3, 2, 3, 1, 0, 1, 3, 2, 1]
}

// A bar of music that's about as crowded as the grade describes.
pub view Specimen(grade: Grade) {
  live notes = melody(grade)
  live gap = 144 / @notes.size
  live beams = max(0, Int(grade) - 1)

  <svg class="specimen" viewBox="0 -20 160 64" aria-hidden="true">
    <path class="staff" d="M1 0h158M1 6h158M1 12h158M1 18h158M1 24h158M1 0v24M159 0v24"/>
    for i, step in @notes key i {
      (x, y) = (8 + i * @gap + @gap / 2, step * 3)
      <Notehead x={x} y={y} is_hollow={grade is :open}/>
      <path d="M{x + 3} {y}V{if @beams > 0 { -17 } else { y - 20 }}"/>
      if i % 4 == 0 {
        for beam in 0..@beams { <path class="beam" d="M{x + 3} {beam * 4 - 16}h{3 * @gap}"/> }
      }
      if grade is :dense {
        <Notehead x={x} y={y + 6}/>
        <path d="M{x + 3} {y}v6"/>
      }
      if grade is :crowded {
        <Notehead x={x} y={24 - y / 2}/>
        <path d="M{x - 3} {24 - y / 2}V41"/>
        if i % 4 == 0 {
          <path class="beam" d="M{x - 3} 40h{3 * @gap}m0 -4h{-3 * @gap}"/>
        }
      }
    }
  </svg>
}

view Notehead(x: Int, y: Int, is_hollow: Bool = false) {
  <ellipse class.hollow={is_hollow} rx="3.3" ry="2.3" transform="translate({x} {y}) rotate(-20)"/>
}
