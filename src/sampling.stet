// The check of a sample, which begins when the engraver locks their grades, and ends in a fee
// that's offered or held.
import calls { Seen }
import server/backend { After, Tx, User }
import ./access { Caller }
import ./desk { Mark }
import ./draw
import ./fees { GradedPage }
import ./rules
import ./score { Offer, Progress, Remark, Score }
import ./sheets { Sheet }
import ./state { State }

pub type Lock { pub readonly id: Text, shown: Seen<List<Mark>>, pub readonly seed: u64 }

// A transaction can't ask for a random number, so the seed is made first. It's new for each call
// and is never sent or saved, so nobody can foresee the draw, or learn of it by being refused.
export mutation lock(_: User, id: Text, shown: Seen<List<Mark>>) -> After<Lock, ()> {
  claim succeeds
    and any Random.bytes(_) returned fresh {
      fresh.size == 8 and result.value.seed == fresh.load_le64(0)
    }

  After(Lock { id, shown, seed: Random.bytes(8).load_le64(0) })
}

pub Lock is backend.Change {
  fn save(self, _user: User, edit db: State, edit tx: Tx) {
    // The sample that's saved is the one that the seed draws.
    claim before draw.sample(_, seed) { seed == @seed }
    claim if succeeds {
      any draw.sample(_, _) returned drawn { db.scores.row(@id)?.progress == :sampling(drawn) }
    }

    caller = Caller.of(tx)
    score = access.score_for(:lock, db, caller, @id)
    _locked = desk.finished_sheet(db, caller, @id, score, @shown)
    prove every i in 0..score.details.page_count {
      score.pages()[i] == i + 1 and _locked.grades.has(i + 1)
    }

    db.record(edit tx, :lock, @id, Score {
      ..score,
      progress: :sampling(draw.sample(score, @seed)),
    })
  }
}

export mutation finish(
  edit db: State,
  edit tx: Tx,
  id: Text,
  shown: Seen<List<Mark>>,
  remark: Remark,
) {
  caller = Caller.of(tx)
  score = access.score_for(:finish_sample, db, caller, id)
  checked = desk.finished_sheet(db, caller, id, score, shown)
  :sampling(sample) = score.progress else panic("access has tested the stage")
  prove every page in sample {
    score.pages_to_grade().has(page) and checked.grades.has(page)
  }

  locked = sheets.unseal(db, id, score)
  pages = side_by_side(score, sample, locked, checked)
  offer = Offer { fee: fees.scaled_fee(score.terms.rates, pages), pages }
  prove rules.has_their_grades(offer, sample, locked, checked)
  progress: Progress = if score.calls_for_hold(offer) { :held(offer) } else { :offered(offer) }
  db.record(edit tx, :finish_sample, id, Score { ..score, progress }, remark: remark)
}

fn side_by_side(score: Score, sample: [Int], locked: Sheet, checked: Sheet) -> List<GradedPage> {
  claim result.size == score.details.page_count
  claim every i in 0..result.size {
    result[i].by_engraver == locked.grades.get(i + 1)
      and result[i].in_sample == if sample.has(i + 1) { checked.grades.get(i + 1) } else { none }
  }

  score.pages().map(page => GradedPage {
    by_engraver: locked.grades.get(page) else panic("locking needs a grade for every page"),
    in_sample: if sample.has(page) { checked.grades.get(page) } else { none },
  })
}
