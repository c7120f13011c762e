// What a full grading could come to.
import ../../share/rates { Cents }
import ../../src/scores { Scaling, ScoreView }
import ./notation { money }
import ./undrawn { undrawn_count }

pub view Outcomes(score: ScoreView, scaling: Scaling, is_for_engraver: Bool = false) {
  // The sample's grades stand, so only the other pages' value is unknown.
  fn outcome(others_value: Cents) -> Text {
    money(scaling.editors_sample + others_value, score.rates.currency)
  }

  <dl class="facts outcomes">
    if is_for_engraver {
      <div>
        <dt>"If your other grades all stand"</dt>
        <dd class="number">{outcome(scaling.claimed - scaling.engravers_sample)}</dd>
      </div>
    }
    <div>
      <dt>"The least it could be"</dt>
      <dd class="number">{outcome(undrawn_count(score) * score.rates.price(:open))}</dd>
    </div>
    <div>
      <dt>"The most it could be"</dt>
      <dd class="number">{outcome(undrawn_count(score) * score.rates.price(:crowded))}</dd>
    </div>
  </dl>
}
