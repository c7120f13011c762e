// What's happening to a score, and the way on for whoever's turn it is.
import ../../src/scores { ScoreView }
import ../../src/vacancies { Vacancy }
import ./fee_choice { FeeChoice }
import ./fee_review { FeeReview }
import ./manager_tools { EditorDialog }
import ./notation { money }
import ./payment { RecordPayment }
import ./undrawn { is_drawn_whole, undrawn_in_words }

type Buttons = open_desk | review_fee | choose_fee | record_payment(address: Text) | choose_editor

// What a card says and what it offers, which are chosen together.
data Card { heading: Text, words: Text, buttons: Buttons? = none, is_yours: Bool = false }

fn your_turn(heading: Str, words: Str, buttons: Buttons) -> Card {
  Card { heading, words, buttons, is_yours: true }
}

// Returns none if it isn't the reader's turn.
fn errand(score: ScoreView, engraver_address: Text?) -> Card? {
  drawn = score.sample_size.with_noun("page", "pages")
  if score.deeds.has(:lock) {
    your_turn(
      "Grade your pages",
      "Grade every page, and then lock your grades. {score.editor} will grade {drawn} drawn at random, without seeing yours.",
      :open_desk,
    )
  } else if score.deeds.has(:finish_sample) {
    your_turn(
      "Grade the sample",
      "You have {drawn} to grade. You'll see the engraver's grades once you've finished.",
      :open_desk,
    )
  } else if score.deeds.has(:release) {
    your_turn(
      "Review the fee",
      "{why_held(score)} Release the fee as it is, or order a full grading.",
      :review_fee,
    )
  } else if score.deeds.has(:accept) and score.deeds.has(:ask_for_full) {
    your_turn(
      "The choice is yours",
      "Accept the scaled fee, or have every page graded.",
      :choose_fee,
    )
  } else if score.deeds.has(:accept) {
    your_turn("Your fee is ready", "Every page was drawn, so this is the exact sum.", :choose_fee)
  } else if score.deeds.has(:finish_full) {
    cause: Text = if score.was_full_grading_ordered {
      "The house has ordered"
    } else {
      "{score.engraver} has asked for"
    }

    your_turn(
      "Grade the other pages",
      "{cause} a full grading. The sample's grades stand, which leaves {undrawn_in_words(score)}.",
      :open_desk,
    )
  } else if score.deeds.has(:record_payment) and engraver_address is some(address) {
    your_turn(
      "Pay {address}",
      "The fee is settled. Record it here once it has been paid.",
      :record_payment(address),
    )
  } else {
    none
  }
}

// The card for someone who is waiting on others.
fn news(score: ScoreView) -> Card {
  match score.stage {
    :grading => Card {
      heading: "{score.engraver} is grading the pages",
      words: "The sample is drawn when those grades are locked.",
    }
    :sampling => Card {
      heading: "{score.editor} is grading the sample",
      words: "The fee is worked out as soon as that's finished.",
    }
    :held => Card {
      heading: "The fee is held for review",
      words: "{why_held(score)} A manager will release the fee, or order a full grading.",
      // It isn't the engraver's turn, but they needn't wait for the review.
      buttons: if score.deeds.has(:ask_for_full) { :choose_fee } else { none },
    }
    :offered => Card {
      heading: "{score.engraver} is considering the fee",
      words: if is_drawn_whole(score) {
        "Only the engraver can accept it."
      } else {
        "Only the engraver can accept it, or ask for every page to be graded."
      },
    }
    :full_grading => Card {
      heading: "{score.editor} is grading the other pages",
      words: if score.was_full_grading_ordered {
        "The house has ordered a full grading. The fee will be the exact sum of the editor's page prices."
      } else {
        "The fee will be the exact sum of the editor's page prices."
      },
    }
    :settled => Card {
      heading: "The fee is settled",
      words: "The house has yet to record its payment.",
    }
    :paid => Card { heading: "The fee has been paid", words: "There's nothing more to do." }
    :withdrawn => Card { heading: "This commission was withdrawn", words: "No fee is due." }
  }
}

fn why_held(score: ScoreView) -> Text {
  (some(gap), some(tolerance)) = (score.gap, score.tolerance) else panic("a hold needs both")
  "The graders' gap of {gap.percent.with_commas()}% is over the tolerance of {tolerance}%."
}

// The card for a score that needs an editor.
fn vacancy_notice(score: ScoreView, vacancy: Vacancy) -> Card {
  :to_fill(absence) = vacancy else return Card {
    heading: "This score is waiting for a new editor",
    words: "It goes on once a manager has chosen one.",
  }

  reason = match absence {
    :disabled => "{score.editor}'s account is disabled"
    :demoted => "{score.editor} has become an engraver"
  }

  need = if score.stage is :sampling | :full_grading {
    "is waiting for a new editor"
  } else {
    "has nobody to check it"
  }

  your_turn("Choose a new editor", "{reason}, so this score {need}.", :choose_editor)
}

// A held fee can need a review and an editor at once, and then there's a card for each.
pub view NextStep(score: ScoreView, vacancy: Vacancy?, engraver_address: Text?) {
  live step = errand(score, engraver_address) else news(score)
  var is_choosing = false

  if @step.is_yours or vacancy is none { <StepCard score={score} card={@step}/> }
  if vacancy is some(needed) {
    <StepCard
      score={score}
      card={vacancy_notice(score, needed)}
      on.choose_editor={@is_choosing = true}
    />
  }
  if @is_choosing {
    <EditorDialog score={score} on.close={@is_choosing = false}/>
  }
}

view StepCard(score: ScoreView, card: Card, on.choose_editor) {
  <div class="card next-step" class.yours={card.is_yours}>
    <div><h2>{card.heading}</h2><p>{card.words}</p></div>
    buttons = card.buttons else return
    match buttons {
      :open_desk => <a class="button primary" href="/scores/{score.id}/desk">"Open the desk"</a>
      :review_fee => if score.scaling is some(scaling) {
        <FeeReview score={score} scaling={scaling}/>
      }
      :choose_fee => if score.scaling is some(scaling) {
        <FeeChoice score={score} scaling={scaling}/>
      }
      :record_payment(address) => if score.fee is some(fee) {
        <RecordPayment score={score} address={address} fee={money(fee, score.rates.currency)}/>
      }
      :choose_editor => <button class="primary" on.click={on.choose_editor()}>
        "Choose an editor"
      </button>
    }
  </div>
}
