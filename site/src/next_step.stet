// What's happening to a score, and the way on for whoever's turn it is.
import ../../src/scores { ScoreView }
import ../../src/vacancies { Vacancy }
import ./fee_choice { FeeChoice }
import ./fee_review { FeeReview }
import ./manager_tools { EditorDialog }
import ./notation { money }
import ./payment { RecordPayment }

// A heading and a sentence, for someone who is waiting on others.
fn news(score: ScoreView) -> (Text, Text) {
  match score.stage {
    :grading =>
      ("{score.engraver} is grading the pages", "The sample is drawn when those grades are locked.")
    :sampling =>
      ("{score.editor} is grading the sample", "The fee is worked out as soon as that's finished.")
    :held => (
      "The fee is held for review",
      "{why_held(score)} A manager will release the fee, or order a full grading.",
    )
    :offered if score.sample_size == score.page_count =>
      ("{score.engraver} is considering the fee", "Only the engraver can accept it.")
    :offered => (
      "{score.engraver} is considering the fee",
      "Only the engraver can accept it, or ask for every page to be graded.",
    )
    :full_grading if score.was_full_grading_ordered => (
      "{score.editor} is grading the other pages",
      "The house has ordered a full grading. The fee will be the exact sum of the editor's page prices.",
    )
    :full_grading => (
      "{score.editor} is grading the other pages",
      "The fee will be the exact sum of the editor's page prices.",
    )
    :settled => ("The fee is settled", "The house has yet to record its payment.")
    :paid => ("The fee has been paid", "There's nothing more to do.")
    :withdrawn => ("This commission was withdrawn", "No fee is due.")
  }
}

fn why_held(score: ScoreView) -> Text {
  (some(gap), some(tolerance)) = (score.gap, score.tolerance) else panic("a hold needs both")
  "The graders' gap of {gap.percent.with_commas()}% is over the tolerance of {tolerance}%."
}

// The same for someone whose turn it is, or none if it isn't.
fn errand(score: ScoreView, engraver_address: Text?) -> (Text, Text)? {
  drawn = score.sample_size.with_noun("page", "pages")
  others = (score.page_count - score.sample_size).with_noun("page", "pages")
  if score.deeds.has(:lock) {
    (
      "Grade your pages",
      "Grade every page, and then lock your grades. {score.editor} will grade {drawn} drawn at random, without seeing yours.",
    )
  } else if score.deeds.has(:finish_sample) {
    (
      "Grade the sample",
      "You have {drawn} to grade. You'll see the engraver's grades once you've finished.",
    )
  } else if score.deeds.has(:release) {
    ("Review the fee", "{why_held(score)} Release the fee as it is, or order a full grading.")
  } else if score.deeds.has(:accept) and score.deeds.has(:ask_for_full) {
    ("The choice is yours", "Accept the scaled fee, or have every page graded.")
  } else if score.deeds.has(:accept) {
    ("Your fee is ready", "Every page was drawn, so this is the exact sum.")
  } else if score.deeds.has(:finish_full) {
    cause: Text = if score.was_full_grading_ordered {
      "The house has ordered"
    } else {
      "{score.engraver} has asked for"
    }

    (
      "Grade the other pages",
      "{cause} a full grading. The sample's grades stand, which leaves {others}.",
    )
  } else if score.deeds.has(:record_payment) and engraver_address is some(address) {
    ("Pay {address}", "The fee is settled. Record it here once it has been paid.")
  } else {
    none
  }
}

// The same for a score that needs an editor.
fn vacancy_notice(score: ScoreView, vacancy: Vacancy) -> (Text, Text) {
  :to_fill(absence) = vacancy
    else return (
      "This score is waiting for a new editor",
      "It goes on once a manager has chosen one.",
    )
  reason = match absence {
    :disabled => "{score.editor}'s account is disabled"
    :demoted => "{score.editor} has become an engraver"
  }

  need = if score.stage is :sampling | :full_grading {
    "is waiting for a new editor"
  } else {
    "has nobody to check it"
  }

  ("Choose a new editor", "{reason}, so this score {need}.")
}

// A held fee can need a review and an editor at once, and then there's a card for each.
pub view NextStep(score: ScoreView, vacancy: Vacancy?, engraver_address: Text?) {
  live own_turn = errand(score, engraver_address)
  live must_choose = vacancy is some(:to_fill(_))
  var is_choosing = false

  if @own_turn is not none or vacancy is none {
    <Card words={@own_turn else news(score)} is_yours={@own_turn is not none}>
      <Actions score={score} engraver_address={engraver_address}/>
    </Card>
  }
  if vacancy is some(needed) {
    <Card words={vacancy_notice(score, needed)} is_yours={@must_choose}>
      if @must_choose {
        <button class="primary" on.click={@is_choosing = true}>"Choose an editor"</button>
      }
    </Card>
  }
  if @is_choosing {
    <EditorDialog score={score} on.close={@is_choosing = false}/>
  }
}

view Card(words: (Text, Text), is_yours: Bool, children: view()) {
  <div class="card next-step" class.yours={is_yours}>
    <div><h2>{words.0}</h2><p>{words.1}</p></div>
    children()
  </div>
}

view Actions(score: ScoreView, engraver_address: Text?) {
  if score.may_grade {
    <a class="button primary" href="/scores/{score.id}/desk">"Open the desk"</a>
  }
  if score.scaling is some(scaling) {
    if score.deeds.has(:release) { <FeeReview score={score} scaling={scaling}/> }
    if score.deeds.any(deed => deed is :accept | :ask_for_full) {
      <FeeChoice score={score} scaling={scaling}/>
    }
  }
  if score.deeds.has(:record_payment)
      and score.fee is some(fee)
      and engraver_address is some(address) {
    <RecordPayment score={score} address={address} fee={money(fee, score.rates.currency)}/>
  }
}
