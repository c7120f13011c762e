// What the server saves. Rows are held in memory, and each change is synced to a log on disk before
// the reply is sent.
import server/backend_uploads { SavedFile }
import server/members
import server/private_rows { Private }
import server/saved_state
import server/store
import ../share/rates { Rates, starting_rates }
import ../share/stages { Deed }
import ./notices
import ./roles { Role }
import ./rules
import ./score { Event, Remark, Score }
import ./sheets { Sheet }

pub type UserName = Text
  where not it.is_blank() and it.char_count() <= 100, "Enter a name of up to 100 characters."

pub data ScoreIndexes { person: store.Index<Text> }

pub ScoreIndexes is store.Indexes<Text, Score> {
  fn add_keys(edit self, _id: Text, score: Score) {
    @person.add(score.engraver_id)
    @person.add(score.editor_id)
  }
}

pub type State {
  pub rate_card: Rates = starting_rates,
  pub names: store.Table<Text, UserName> = store.Table(),                              // by user id
  pub scores: store.Table<Text, Score, store.InMemory, ScoreIndexes> = store.Table(),  // by id

  // By score and grader.
  pub sheets: store.Table<(Text, Text), Private<Sheet>> = store.Table(),

  // By score and page.
  pub pictures: store.Table<(Text, Int), SavedFile> = store.Table(),
}

pub State is store.Tables

// Saves a score, with a line in its history for what was just done, and tells whoever is next.
pub fn State.record(
  edit self,
  edit tx: saved_state.Tx,
  deed: Deed,
  id: Str,
  take score: Score,
  remark: Remark = "",
) {
  score.history.push(Event { deed, by: tx.user_id, at: tx.now, remark })
  notices.queue(edit tx, id, @scores.get(id), score)
  @scores.put(id, score)
}

pub const database = saved_state.Database<State>.new()

// Users sign in with an email address that they've shown is theirs. Their session is in a cookie.
pub const store_options: saved_state.Options = saved_state.Options {
  members: members.Options {
    token_transport: :cookie,
    names: :confirmed_emails,
    top_role: Role.admin.rank(),  // so that an admin who leaves can be removed by another
  },
}

pub State is saved_state.Stored {
  keeps_members = true
  keeps_jobs = true
  keeps_files = true
  staff_role = Role.manager.rank()  // The lowest rank for an export that takes `Staff`.

  // This runs after every change, whichever mutation or job made it. If a rule is broken, nothing
  // is saved.
  fn rules(before: State, after: State, edit tx: saved_state.Tx) {
    // A new table won't compile until it's listed here.
    State { rate_card, names, scores, sheets, pictures } = after
    is_manager = tx.role >= Role.manager.rank()

    tx.guard_rule(
      "only a manager changes the rate card",
      rate_card == before.rate_card or is_manager,
    )

    only_own_name = names.all_changes(before.names, (member_id, _, _) => member_id == tx.user_id)
    tx.guard_rule("only a manager can set someone else's name", only_own_name or is_manager)

    tx.guard_rule(
      "no score is erased",
      scores.all_changes(before.scores, (_, _, now) => now is not none),
    )

    by_manager = scores.all_changes(before.scores, (_, was, now) => {
      was is not none or (is_manager and now?.progress == :grading)
    })

    tx.guard_rule("only a manager commissions a score, and it starts ungraded", by_manager)

    terms_kept = after.every_edit(before, (_, was, now) => {
      now.terms == was.terms and now.engraver_id == was.engraver_id
    })

    tx.guard_rule("a score keeps its terms and its engraver", terms_kept)

    fair_alteration = after.every_edit(
      before,
      (_, was, now) => rules.is_fair_alteration(was, now, tx.user_id, tx.role),
    )
    tx.guard_rule(
      "only a manager changes a score's editor, or its details until the lock",
      fair_alteration,
    )

    in_turn =
      after.every_edit(before, (_, was, now) => rules.is_in_turn(was, now, tx.user_id, tx.role))
    tx.guard_rule("each step is taken once, in order, by the right person", in_turn)

    own_turn = sheets.all_changes(before.sheets, ((score_id, grader_id), _, now) => {
      grader_id == tx.user_id
        and now?.owner == grader_id
        and before.scores.get(score_id) is some(score)
        and rules.is_grader(score, grader_id)
    })

    tx.guard_rule("only their grader changes grades, and only until they're handed in", own_turn)

    before_lock = pictures.all_changes(before.pictures, ((score_id, _), _, _) => {
      before.scores.get(score_id) is some(score)
        and score.progress is :grading
        and score.engraver_id == tx.user_id
    })

    tx.guard_rule("only the engraver changes pictures, and only until the lock", before_lock)

    fair_draw = after.every_edit(before, (id, was, now) => rules.is_fair_draw(after, id, was, now))
    tx.guard_rule("a whole sample is drawn, and only once every page is graded", fair_draw)

    true_offer =
      after.every_edit(before, (id, was, now) => rules.is_true_offer(before, id, was, now))
    tx.guard_rule("the fee on offer is scaled from the grades that were handed in", true_offer)

    true_settlement =
      after.every_edit(before, (id, was, now) => rules.is_true_settlement(before, id, was, now))
    tx.guard_rule(
      "a settled fee is the accepted offer, or the sum of the editor's prices",
      true_settlement,
    )
  }
}

// Tests each score that a change has edited, given its id, what it was and what it is now.
fn State.every_edit(self, before: State, is_allowed: fn(Str, Score, Score) -> Bool) -> Bool {
  @scores.all_changes(before.scores, (id, old_row, new_row) => {
    (some(was), some(now)) = (old_row, new_row) else return true
    is_allowed(id, was, now)
  })
}
