// What the server saves. Rows are held in memory, and each change is synced to a log on disk before
// the reply is sent.
import server/backend_uploads { SavedFile }
import server/members
import server/private_rows { Private }
import server/saved_state
import server/store
import ../share/rates { Rates, starting_rates }
import ../share/stages { Deed }
import ./notices
import ./roles { Role }
import ./rules
import ./score { Event, Recount, Remark, Score }
import ./sheets { Sheet }

pub type UserName = Text
  where not it.is_blank() and it.char_count() <= 100, "Enter a name of up to 100 characters."

pub data ScoreIndexes { person: store.Index<Text> }

pub ScoreIndexes is store.Indexes<Text, Score> {
  fn add_keys(edit self, _id: Text, score: Score) {
    @person.add(score.engraver_id)
    @person.add(score.editor_id)
  }
}

pub type State {
  pub rate_card: Rates = starting_rates,
  pub names: store.Table<Text, UserName> = store.Table(),                              // by user id
  pub scores: store.Table<Text, Score, store.InMemory, ScoreIndexes> = store.Table(),  // by id

  // By score and grader.
  pub sheets: store.Table<(Text, Text), Private<Sheet>> = store.Table(),

  // By score and page.
  pub pictures: store.Table<(Text, Int), SavedFile> = store.Table(),

  // By score, page and tab, the number on the last `pictures.ChoiceStamp` that was admitted.
  pub picture_choices: store.Table<(Text, Int, Int), Int> = store.Table(),
}

pub State is store.Tables

// Saves a score, with a line in its history for what was just done, and queues the mail about it.
pub fn State.record(
  edit self,
  edit tx: saved_state.Tx,
  deed: Deed,
  id: Str,
  take score: Score,
  remark: Remark = "",
  recount: Recount? = none,
) {
  spec untold = score
  score.history.push(Event { deed, by: tx.user_id, at: tx.now, remark, recount })
  prove rules.keeps_history(untold, score)  // Each mutation's proof then has this ready.
  notices.queue_stage(edit tx, id, @scores.get(id), score)
  if recount is not none { notices.queue_recount(edit tx, id, score) }
  @scores.put(id, score)
}

pub const database = saved_state.Database<State>.new()

// Users sign in with an email address that they've shown is theirs. Their session is in a cookie.
pub const store_options: saved_state.Options = saved_state.Options {
  members: members.Options {
    token_transport: :cookie,
    names: :confirmed_emails,
    top_role: Role.admin.rank(),  // so that an admin who leaves can be removed by another
  },
}

pub State is saved_state.Stored {
  keeps_members = true
  keeps_jobs = true
  keeps_files = true
  staff_role = Role.manager.rank()  // The lowest rank for an export that takes `Staff`.

  // This runs after every change, whichever mutation or job made it. If a rule is broken, nothing
  // is saved. `proved require` has the prover show that none ever is.
  fn rules(before: State, after: State, edit tx: saved_state.Tx) {
    // A new table won't compile until it's listed here. Give it a rule too.
    State { rate_card: _, names: _, scores: _, sheets: _, pictures: _, picture_choices: _ } = after

    kept_rate_card =
      tx.keeps_rule("only a manager changes the rate card", rules.rate_card(before, after, tx))
    proved require kept_rate_card

    kept_names =
      tx.keeps_rule("only a manager can set someone else's name", rules.names(before, after, tx))
    proved require kept_names

    kept_new_scores = tx.keeps_rule(
      "only a manager commissions a score, and it starts ungraded",
      rules.new_scores(before, after, tx),
    )
    proved require kept_new_scores

    kept_first_prices =
      tx.keeps_rule("a score starts with the rate card's prices", rules.first_prices(before, after))
    proved require kept_first_prices

    kept_erasures = tx.keeps_rule("no score is erased", rules.erasures(before, after))
    proved require kept_erasures

    kept_terms =
      tx.keeps_rule("a score keeps its terms and its engraver", rules.terms(before, after))
    proved require kept_terms

    kept_alterations = tx.keeps_rule(
      "only a manager changes a score's editor, or its details until the lock",
      rules.alterations(before, after, tx),
    )
    proved require kept_alterations

    kept_closed_scores = tx.keeps_rule(
      "a settled or withdrawn score keeps its editor",
      rules.closed_scores(before, after),
    )
    proved require kept_closed_scores

    kept_steps = tx.keeps_rule(
      "each step is taken once, in order, by the right person",
      rules.steps(before, after, tx),
    )
    proved require kept_steps

    kept_grades = tx.keeps_rule(
      "only their grader changes grades, and only until they're handed in",
      rules.grades(before, after, tx),
    )
    proved require kept_grades

    kept_pictures = tx.keeps_rule(
      "only the engraver changes pictures, and only until the lock",
      rules.pictures(before, after, tx),
    )
    proved require kept_pictures

    kept_picture_choices = tx.keeps_rule(
      "a choice of picture gives way only to a later one by the engraver",
      rules.picture_choices(before, after, tx),
    )
    proved require kept_picture_choices

    kept_draws = tx.keeps_rule(
      "a whole sample is drawn, and only once every page is graded",
      rules.draws(before, after),
    )
    proved require kept_draws

    kept_offers = tx.keeps_rule(
      "the fee on offer is scaled from the grades that were handed in",
      rules.offers(before, after),
    )
    proved require kept_offers

    kept_holds = tx.keeps_rule(
      "a fee is held just when its gap is over the tolerance, and some page wasn't drawn",
      rules.holds(before, after),
    )
    proved require kept_holds

    kept_acceptances =
      tx.keeps_rule("an accepted fee is the one that was offered", rules.acceptances(before, after))
    proved require kept_acceptances

    kept_full_gradings = tx.keeps_rule(
      "a full grading's fee is the sum of the editor's prices",
      rules.full_gradings(before, after),
    )
    proved require kept_full_gradings

    kept_old_history =
      tx.keeps_rule("a score's history is only added to", rules.old_history(before, after))
    proved require kept_old_history

    kept_new_history = tx.keeps_rule(
      "each change to a score adds a line that says who did what, and when",
      rules.new_history(before, after, tx),
    )
    proved require kept_new_history

    kept_recounts = tx.keeps_rule(
      "a line gives the old and new page counts just when the count has changed",
      rules.recounts(before, after),
    )
    proved require kept_recounts

    kept_reasons = tx.keeps_rule(
      "the house gives a reason for a full grading that it orders",
      rules.reasons(before, after),
    )
    proved require kept_reasons
  }
}
