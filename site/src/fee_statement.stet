// A score's fee, with the working that anyone could check by hand.
import ../../share/rates { Cents, Currency }
import ../../src/scores { Scaling, ScoreView }
import ./notation { money, signed_money }

pub view FeeStatement(score: ScoreView, scaling: Scaling) {
  live currency = score.rates.currency

  <div class="card stack statement">
    <hgroup>
      <h2>"Fee on offer"</h2>
      <p class="fee">{money(scaling.fee, @currency)}</p>
      <p class="compared">{against_claim(scaling.fee, scaling.claimed, @currency)}</p>
    </hgroup>
    <Working scaling={scaling} currency={@currency}/>
  </div>
}

fn against_claim(fee: Cents, claimed: Cents, currency: Currency) -> Text {
  if fee == claimed { return "Just what the engraver's grades add up to" }
  "{signed_money(fee - claimed, currency)} against the engraver's grades"
}

view Working(scaling: Scaling, currency: Currency) {
  <div class="working">
    <Term amount={money(scaling.claimed, currency)} label="whole score, by the engraver"/>
    <span class="sign">"×"</span>
    <div class="fraction">
      <Term amount={money(scaling.editors_sample, currency)} label="sample, by the editor"/>
      <span class="sr-only">"divided by"</span>
      <Term amount={money(scaling.engravers_sample, currency)} label="sample, by the engraver"/>
    </div>
    <span class="sign">"="</span>
    <Term amount={money(scaling.fee, currency)} label="scaled fee"/>
  </div>
}

view Term(amount: Str, label: Str) {
  <div class="term"><b class="number">{amount}</b><small class="muted">{label}</small></div>
}
