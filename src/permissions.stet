// What access.stet is proved to allow, and nothing else. The rules about saved data would be kept
// by a server that refused everything, so this also says what has to be let through. Each line is
// taken from NOTES.md, and shares nothing with the tables that it checks.
import ../share/stages { Deed }
import ./access { Caller }
import ./roles { Role }
import ./score { Score }

pub spec fn is_allowed(deed: Deed, caller: Caller, score: Score) -> Bool {
  engraves = caller.id == score.engraver_id
  checks = caller.id == score.editor_id and caller.rank >= Role.editor.rank()
  manages = not engraves and caller.rank >= Role.manager.rank()
  match deed {
    :commission => false  // It has been commissioned already.
    :amend | :withdraw => manages and score.progress is :grading
    :change_editor => manages and score.progress is not :withdrawn | :settled(_) | :paid(_)
    :change_pictures | :lock => engraves and score.progress is :grading
    :finish_sample => checks and score.progress is :sampling(_)
    :release | :order_full => manages and score.progress is :held(_)
    :accept => engraves and score.progress is :offered(_)
    :ask_for_full => engraves
      and score.progress is :held(_) | :offered(_)
      and score.terms.sample_size < score.details.page_count
    :finish_full => checks and score.progress is :full_grading(_)
    :record_payment => manages and score.progress is :settled(_)
  }
}

pub spec fn is_grader(caller: Caller, score: Score) -> Bool {
  match score.progress {
    :grading => caller.id == score.engraver_id
    :sampling(_) | :full_grading(_) =>
      caller.id == score.editor_id and caller.rank >= Role.editor.rank()
    else => false
  }
}
