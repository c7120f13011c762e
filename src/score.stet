// A score as it's saved.
import json { Json }
import ../share/grades { Grade }
import ../share/rates { Cents, Rates }
import ../share/stages { Deed, Stage }
import ./fees { GradedPage }
import ./rules

// A form shows the message that follows each `where`.
pub type Title = Text
  where not it.is_blank() and it.char_count() <= 120, "Enter a title of up to 120 characters."

pub type Composer = Text where it.char_count() <= 100, "Keep the name to 100 characters."
pub type Remark = Text where it.char_count() <= 1_000, "Keep the remark to 1,000 characters."
pub type PageCount = Int where 1 <= it <= 2_000, "Enter a number of pages from 1 to 2,000."
pub type PageNumber = Int  // The first page is 1.
pub type SampleSize = Int where 1 <= it <= 50, "Draw from 1 to 50 pages."
pub type Tolerance = Int where 0 <= it <= 100, "Enter a whole percentage from 0 to 100."

pub data Details { title: Title, composer: Composer, page_count: PageCount }

// A manager sets all of this, and everyone on the score may read it.
pub Details is Json

// What was agreed when the score was commissioned.
pub data Terms { rates: Rates, sample_size: SampleSize, tolerance: Tolerance? = none }

// What the sample showed, and the fee that's scaled from it. A held fee is an Offer too, though it
// can't be accepted until it's released. `pages` has every page of the score, in order.
pub data Offer { pages: List<GradedPage>, fee: Cents }

// `full_grades` has the editor's grade for every page, and is none if the offer was accepted.
pub data Settlement { offer: Offer, full_grades: List<Grade>?, fee: Cents }

// A score's stage, with all that has been handed in by then.
pub type Progress =
  | grading
  | withdrawn
  | sampling(sample: List<PageNumber>)
  | held(Offer)
  | offered(Offer)
  | full_grading(Offer)
  | settled(Settlement)
  | paid(Settlement)

// A change of the page count.
pub data Recount { was: PageCount, now: PageCount }

pub data Event { deed: Deed, by: Text, at: Moment, remark: Remark, recount: Recount? = none }

pub data Score {
  details: Details,
  terms: Terms,
  engraver_id: Text,
  editor_id: Text,
  progress: Progress = :grading,
  history: List<Event> = [],
} where engraver_id != editor_id

pub fn Score.stage(self) -> Stage {
  match @progress {
    :grading => :grading
    :withdrawn => :withdrawn
    :sampling(_) => :sampling
    :held(_) => :held
    :offered(_) => :offered
    :full_grading(_) => :full_grading
    :settled(_) => :settled
    :paid(_) => :paid
  }
}

pub fn Score.offer(self) -> Offer? {
  match @progress {
    :grading | :withdrawn | :sampling(_) => none
    :held(offer) | :offered(offer) | :full_grading(offer) => offer
    :settled(settlement) | :paid(settlement) => settlement.offer
  }
}

// For a deed that's only allowed once the sample is finished.
pub fn Score.required_offer(self) -> Offer { @offer() else panic("access has tested the stage") }

pub fn Score.settlement(self) -> Settlement? {
  if @progress is :settled(settlement) | :paid(settlement) { settlement } else { none }
}

// The fee that's held, on offer or settled. During a full grading there's none.
pub fn Score.fee(self) -> Cents? {
  if @progress is :held(offer) | :offered(offer) { offer.fee } else { @settlement()?.fee }
}

pub fn Score.has_had(self, deed: Deed) -> Bool { @history.any(event => event.deed == deed) }

// What someone is told who tries to do something at the wrong time.
pub fn Score.summary(self) -> Text {
  match @stage() {
    :grading => "The engraver hasn't locked their grades yet."
    :sampling => "The engraver's grades are locked, and the sample is drawn."
    :held => "The fee is held for a manager to review."
    :offered if @has_had(:release) =>
      "The fee has been released, and the engraver has yet to choose."
    :offered => "The sample is finished, and the engraver has yet to choose."
    :full_grading if @has_had(:order_full) => "The house has ordered a full grading."
    :full_grading => "The engraver has asked for every page to be graded."
    :settled => "The fee is settled."
    :paid => "The fee has been paid."
    :withdrawn => "This commission has been withdrawn."
  }
}

pub fn Score.sample_size(self) -> Size { min(@terms.sample_size, @details.page_count) }

pub fn Score.is_drawn_whole(self) -> Bool { @sample_size() == @details.page_count }

// Whether the sample calls for its fee to be held. One of every page leaves nothing in doubt.
pub fn Score.calls_for_hold(self, offer: Offer) -> Bool {
  claim result
    == (@terms.sample_size < @details.page_count and rules.is_over_tolerance(@terms, offer))

  tolerance = @terms.tolerance else return false
  not @is_drawn_whole() and fees.gap(@terms.rates, offer.pages).percent > tolerance
}

pub fn Score.pages(self) -> List<PageNumber> {
  List.filled_by(@details.page_count, index => index + 1)
}

// The pages that are waiting to be graded at this stage, by whoever's turn it is.
pub fn Score.pages_to_grade(self) -> List<PageNumber> {
  match @progress {
    :grading => @pages()
    :sampling(sample) => sample.sorted()
    :full_grading(offer) => @pages().filter(page => offer.pages[page - 1].in_sample is none)
    else => []
  }
}
