// A score's fee, with the working that anyone could check by hand.
import ../../share/grades { Grade }
import ../../share/rates { Cents, Currency }
import ../../src/fees { Gap }
import ../../src/scores { Scaling, ScoreView }
import ./notation { money, signed_money }
import ./undrawn { is_drawn_whole }

pub view FeeStatement(score: ScoreView, scaling: Scaling) {
  live currency = score.rates.currency

  <div class="card stack statement">
    if score.fee is some(fee) {
      <hgroup>
        <h2>{heading(score)}</h2>
        <p class="fee">{money(fee, @currency)}</p>
        <p class="compared">{against_claim(fee, scaling.claimed, @currency)}</p>
      </hgroup>
    }
    if score.is_fully_graded { <ExactSum score={score}/> }
    if score.is_fully_graded or score.fee is none {
      <p class="muted given-up">
        "The scaled fee of "
        <del>{money(scaling.fee, @currency)}</del>
        if score.was_full_grading_ordered {
          " was set aside when the house ordered a full grading."
        } else {
          " was given up for a full grading."
        }
      </p>
    } else {
      <Working scaling={scaling} currency={@currency}/>
    }
  </div>
}

fn heading(score: ScoreView) -> Str {
  if score.stage is :held {
    "Fee held for review"
  } else if score.stage is :offered {
    "Fee on offer"
  } else if score.is_fully_graded {
    "Fee after a full grading"
  } else {
    "Accepted fee"
  }
}

view ExactSum(score: ScoreView) {
  live given = Grade.all.filter(grade => score.pages.any(page => page.by_editor == grade))

  <div class="working">
    for i, grade in @given key grade {
      (count, price) =
        (score.pages.count(page => page.by_editor == grade), score.rates.price(grade))
      if i > 0 { <span class="sign">"+"</span> }
      <Term
        amount={money(count * price, score.rates.currency)}
        label="{count} × {grade.letter} at {money(price, score.rates.currency)}"
      />
    }
  </div>
}

fn against_claim(fee: Cents, claimed: Cents, currency: Currency) -> Text {
  if fee == claimed { return "Just what the engraver's grades add up to" }
  "{signed_money(fee - claimed, currency)} against the engraver's grades"
}

view Working(scaling: Scaling, currency: Currency) {
  <div class="working">
    <Term amount={money(scaling.claimed, currency)} label="whole score, by the engraver"/>
    <span class="sign">"×"</span>
    <div class="fraction">
      <Term amount={money(scaling.editors_sample, currency)} label="sample, by the editor"/>
      <span class="sr-only">"divided by"</span>
      <Term amount={money(scaling.engravers_sample, currency)} label="sample, by the engraver"/>
    </div>
    <span class="sign">"="</span>
    <Term amount={money(scaling.fee, currency)} label="scaled fee"/>
  </div>
}

pub view GapStatement(score: ScoreView, scaling: Scaling, gap: Gap, tolerance: Int) {
  live currency = score.rates.currency

  <div id="gap" class="card stack">
    <hgroup>
      <h2>"Gap between the graders"</h2>
      <p>
        "{gap.percent.with_commas()}% is {if gap.percent > tolerance { "over" } else { "within" }} the tolerance of {tolerance}%."
        if is_drawn_whole(score) {
          " Every page was drawn, so the fee is exact and is never held."
        }
      </p>
    </hgroup>
    <div class="working">
      <div class="fraction">
        <Term
          amount={money(gap.differences, @currency)}
          label="each drawn page's higher price less its lower, added up"
        />
        <span class="sr-only">"divided by"</span>
        <Term amount={money(scaling.editors_sample, @currency)} label="sample, by the editor"/>
      </div>
      <span class="sign">"="</span>
      <Term amount="{gap.percent.with_commas()}%" label="gap, rounded up"/>
    </div>
  </div>
}

view Term(amount: Str, label: Str) {
  <div class="term"><b class="number">{amount}</b><small class="muted">{label}</small></div>
}
