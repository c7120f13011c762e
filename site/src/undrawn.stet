// The pages that aren't in a score's sample, which a full grading would add.
import ../../src/scores { ScoreView }

pub fn undrawn_count(score: ScoreView) -> Int { score.page_count - score.sample_size }

// Such as "4 pages".
pub fn undrawn_in_words(score: ScoreView) -> Text {
  undrawn_count(score).with_noun("page", "pages")
}

pub fn is_drawn_whole(score: ScoreView) -> Bool { undrawn_count(score) == 0 }
