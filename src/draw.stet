// Choosing the pages that an editor checks.
import random
import ./score { PageNumber, Score }

// Every set of pages is as likely as any other. The draw isn't given the engraver's grades.
pub fn sample(score: Score, seed: u64) -> List<PageNumber> {
  claim result.size == score.sample_size()
  claim every page in result { 1 <= page <= score.details.page_count }
  claim every j in 0..result.size {
    every i in 0..j { result[i] != result[j] }
  }

  claim before random.new(start) { start == seed }

  var generator = random.new(seed)
  generator.sample(score.pages(), score.sample_size())
}
