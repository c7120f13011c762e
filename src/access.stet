// Who may see and do what. Queries and mutations get their rows from these functions, and don't
// test the user themselves.
import calls { CallError }
import server/backend { Tx, User }
import server/members { Member }
import ../share/stages { Deed, Stage }
import ./permissions { is_allowed, is_grader }
import ./roles { Role }
import ./score { Score }
import ./state { State }

// Who is asking.
pub type Caller { pub readonly id: Text, pub readonly rank: Int }

pub fn Caller.new(user: User) -> Caller { Caller { id: user.id, rank: user.role } }

// In a mutation, this is the caller that `State.rules` will judge.
pub fn Caller.of(tx: Tx) -> Caller { Caller { id: tx.user_id, rank: tx.role } }

pub fn Caller.is_manager(self) -> Bool { @rank >= Role.manager.rank() }

// What someone can be to a score.
pub type Part = engraver | editor | manager

// People's roles can change. An editor who is demoted loses the scores that they were checking, and
// an engraver who is promoted gets no say over their own.
pub fn Caller.plays(self, part: Part, score: Score) -> Bool {
  match part {
    :engraver => @id == score.engraver_id
    :editor => @id == score.editor_id and @rank >= Role.editor.rank()
    :manager => @id != score.engraver_id and @is_manager()
  }
}

fn Caller.may_see(self, score: Score) -> Bool {
  @plays(:engraver, score) or @plays(:editor, score) or @plays(:manager, score)
}

table done_by(deed: Deed) -> Part {
  :commission or :amend or :withdraw => :manager
  :change_editor or :record_payment  => :manager
  :release or :order_full            => :manager
  :change_pictures or :lock          => :engraver
  :accept or :ask_for_full           => :engraver
  :finish_sample or :finish_full     => :editor
}

table is_timely(deed: Deed, stage: Stage) -> Bool {
  :amend or :withdraw       | :grading              => true
  :change_pictures or :lock | :grading              => true
  :finish_sample            | :sampling             => true
  :release or :order_full   | :held                 => true
  :accept                   | :offered              => true
  :ask_for_full             | :held or :offered     => true
  :finish_full              | :full_grading         => true
  :record_payment           | :settled              => true
  :change_editor            | :grading or :sampling => true
  :change_editor            | :held or :offered     => true
  :change_editor            | :full_grading         => true
  _                         | _                     => false
}

// Returns why the caller can't do this to the score now, or none if they can.
fn Caller.refusal(self, deed: Deed, score: Score) -> CallError? {
  if not @plays(done_by(deed), score) {
    calls.forbidden("Only the score's {done_by(deed).name} can {deed.verb}.")
  } else if not is_timely(deed, score.stage()) {
    calls.invalid("You can't {deed.verb} now. {score.summary()}")
  } else if deed is :ask_for_full and score.is_drawn_whole() {
    calls.invalid("Every page was in the sample, so this fee is already the exact sum.")
  } else {
    none
  }
}

// The page asks this, so it offers only what `score_for` would allow.
pub fn Caller.may_do(self, deed: Deed, score: Score) -> Bool {
  claim result == is_allowed(deed, self, score)

  @refusal(deed, score) is none
}

pub fn Caller.may_grade(self, score: Score) -> Bool {
  claim result == is_grader(self, score)

  @may_do(:lock, score) or @may_do(:finish_sample, score) or @may_do(:finish_full, score)
}

// An engraver who knew the draw could crowd just those pages before handing over their proofs.
pub fn Caller.is_kept_from_draw(self, score: Score) -> Bool {
  @plays(:engraver, score) and score.stage() is :sampling
}

// Whether the score can't go on until the caller does something.
pub fn Caller.is_awaited(self, score: Score) -> Bool {
  @may_grade(score)
    or @may_do(:release, score)
    or @may_do(:accept, score)
    or @may_do(:record_payment, score)
}

// The house can't take an offer away. It can only change the editor, and the engraver can still
// accept.
pub proof fn an_offer_is_the_engravers(caller: Caller, score: Score, deed: Deed) {
  require score.progress is :offered(_)
  claim if caller.id == score.engraver_id {
    caller.may_do(:accept, score)
  } else {
    deed is :change_editor or not caller.may_do(deed, score)
  }
}

// A held fee is the turn of every manager but its engraver, and of nobody else.
pub proof fn a_hold_is_the_managers_turn(caller: Caller, score: Score) {
  require score.progress is :held(_)
  claim caller.is_awaited(score)
    == (caller.rank >= Role.manager.rank() and caller.id != score.engraver_id)
}

spec fn is_insider(caller: Caller, score: Score) -> Bool {
  caller.id == score.engraver_id
    or (caller.id == score.editor_id and caller.rank >= Role.editor.rank())
    or caller.rank >= Role.manager.rank()
}

pub spec fn may_know_of(member: Member, score: Score) -> Bool {
  not member.disabled and is_insider(Caller { id: member.id, rank: member.role }, score)
}

// Mail is sent outside any request, so it goes by the reader's account as that is now.
pub fn may_be_told(member: Member, score: Score) -> Bool {
  claim result == may_know_of(member, score)

  not member.disabled and Caller { id: member.id, rank: member.role }.may_see(score)
}

pub fn may_review(member: Member, score: Score) -> Bool {
  not member.disabled and Caller { id: member.id, rank: member.role }.may_do(:release, score)
}

pub fn score(db: State, caller: Caller, id: Str) -> Score {
  claim succeeds == (db.scores.row(id) is some(saved) and is_insider(caller, saved))
  claim if succeeds {
    db.scores.row(id) is some(saved) and identical(result, saved)
  }

  if db.scores.get(id) is some(found) and caller.may_see(found) { return found }
  fail calls.not_found("There's no such score among yours.")
}

// Returns the score if the caller may do this to it now, and otherwise tells them why not.
pub fn score_for(deed: Deed, db: State, caller: Caller, id: Str) -> Score {
  claim succeeds == (db.scores.row(id) is some(saved) and is_allowed(deed, caller, saved))
  claim if succeeds {
    db.scores.row(id) is some(saved) and identical(result, saved)
  }

  found = score(db, caller, id)
  if caller.refusal(deed, found) is some(refusal) { fail refusal }
  found
}

pub fn score_to_grade(db: State, caller: Caller, id: Str) -> Score {
  claim succeeds == (db.scores.row(id) is some(saved) and is_grader(caller, saved))
  claim if succeeds {
    db.scores.row(id) is some(saved) and identical(result, saved)
  }

  found = score(db, caller, id)
  if caller.may_grade(found) { return found }
  fail calls.forbidden("It isn't your turn to grade. {found.summary()}")
}

// The scores that the caller may see, with their ids, newest first.
pub fn scores(db: State, caller: Caller) -> List<(Text, Score)> {
  claim every listed in result { is_insider(caller, listed.1) }
  claim every listed in result {
    db.scores.row(listed.0) is some(saved) and identical(listed.1, saved)
  }

  rows = if caller.is_manager() {
    db.scores.all().to_list()
  } else {
    db.scores.all_with_key(it => it.person, caller.id).to_list()
  }

  rows.filter(((_, row)) => caller.may_see(row)).reversed()
}
