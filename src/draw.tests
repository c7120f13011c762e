import ../share/rates { starting_rates }
import ./score { Details, PageCount, SampleSize, Terms }

fn score_of(page_count: PageCount, sample_size: SampleSize) -> Score {
  Score {
    details: Details { title: "Trio", composer: "", page_count },
    terms: Terms { rates: starting_rates, sample_size },
    engraver_id: "ann",
    editor_id: "ed",
  }
}

test "a short score is drawn whole" (seed: u64) {
  expect sample(score_of(1, 5), seed) == [1]
  expect sample(score_of(5, 5), seed).sorted() == [1, 2, 3, 4, 5]
}

// Each of the 15 pairs is expected 400 times, give or take 20.
test "no pair of pages is favored" {
  var counts = Map<List<Int>, Int>()
  for seed in 0..6_000 {
    counts.get_or_insert(sample(score_of(6, 2), u64(seed)).sorted(), 0) += 1
  }

  expect counts.size == 15 and counts.all((_, count) => 330 <= count <= 470)
}
