// Email about a score, which says either that it has reached a stage, or that its page count has
// changed. It never has a grade or a fee in it, but only a link.
import error
import json { Json }
import smtp
import server/jobs
import server/mail
import server/members { Member, Members }
import server/saved_state { Tx }
import ../share/stages { Stage }
import ./access
import ./mail_settings { Mailer }
import ./score { Score }
import ./state { database }

type News = reached(Stage) | recount

// The score is read when the mail is sent, so news that has been overtaken isn't.
data Notice { score_id: Text, reader_id: Text, news: News }

Notice is Json {
  is_saved = true
  version = 2

  fn upgrade(take old: NoticeV1) -> Notice {
    stage = Stage.from_name(old.stage) else never
    news: News = if old.is_recount { :recount } else { :reached(stage) }
    Notice { score_id: old.score_id, reader_id: old.reader_id, news }
  }
}

// A notice as earlier releases queued it.
data NoticeV1 { score_id: Text, reader_id: Text, stage: Text, is_recount: Bool = false }
  where Stage.from_name(stage) is not none

NoticeV1 is Json

data Notices {}

Notices is jobs.Queue {
  name = "notices"
  Value = Notice
}

fn Notice.subject(self, score: Score) -> Text {
  match @news {
    :reached(stage) => on_reaching(stage, score, @reader_id)
    :recount => "The page count has changed"
  }
}

fn on_reaching(stage: Stage, score: Score, reader_id: Str) -> Text {
  match stage {
    :grading => "You have a new commission"
    :sampling => "A sample is ready for you to grade"
    :held if reader_id == score.engraver_id => "Your fee is held for review"
    :held => "A fee is held for your review"
    :offered => "Your fee is ready for your decision"
    :full_grading if score.has_had(:order_full) => "The house has ordered a full grading"
    :full_grading => "The engraver has asked for a full grading"
    :settled => "The full grading has settled your fee"
    :paid => "Your fee has been paid"
    :withdrawn => "Your commission has been withdrawn"
  }
}

// The ids of those who are to hear of the stage that the score is at.
fn readers_of(score: Score, accounts: Members) -> List<Text> {
  match score.stage() {
    :held => {
      reviewers = accounts.list().items.filter(member => access.may_review(member, score))
      reviewers.map(member => copy member.id) + [score.engraver_id]
    }
    :full_grading if score.has_had(:order_full) => [score.engraver_id, score.editor_id]
    :sampling | :full_grading => [score.editor_id]
    else => [score.engraver_id]
  }
}

// Call this in the change that turns `was` into `now`. Nobody is told of their own deed, or again
// of a stage that they've heard of.
pub fn queue_stage(edit tx: Tx, score_id: Str, was: Score?, now: Score) {
  told: List<Text> = if was is some(earlier) and earlier.stage() == now.stage() {
    readers_of(earlier, tx.members)
  } else {
    []
  }

  for reader_id in readers_of(now, tx.members) {
    if reader_id == tx.user_id or told.has(reader_id) { continue }
    Notices {}.add(edit tx, reader_id, Notice { score_id, reader_id, news: :reached(now.stage()) })
  }
}

// Call this in the change that gives a score another page count.
pub fn queue_recount(edit tx: Tx, score_id: Str, score: Score) {
  reader_id = score.engraver_id
  Notices {}.add(edit tx, reader_id, Notice { score_id, reader_id, news: :recount })
}

// Sends the notices until the server stops. `account_mail` logs what's wrong with the settings.
pub fn send_all() {
  (mailer, site_url) = (mail_settings.mailer(), mail_settings.site_url()) catch _ { return }
  Notices {}.run_calls(database, :one_peer, job => send(mailer, site_url, job.value))
}

fn send(mailer: Mailer, site_url: Href, notice: Notice) {
  score = database.state().scores.get(notice.score_id) else return
  reader = database.members().get(notice.reader_id) else return
  if notice.is_overtaken(score, database.members()) { return }
  if access.may_be_told(reader, score) { tell(mailer, site_url, reader, notice, score) }
}

fn Notice.is_overtaken(self, score: Score, accounts: Members) -> Bool {
  match @news {
    :reached(stage) => score.stage() != stage or not readers_of(score, accounts).has(@reader_id)
    // The fee goes by the new count, so an engraver who has locked meanwhile still needs to know.
    :recount => score.stage() is :withdrawn
  }
}

// A claim in main.stet has all mail about a score go through here.
pub fn tell(mailer: Mailer, site_url: Href, reader: Member, notice: Notice, score: Score) {
  // Only someone who could open the link is told that the score exists.
  proved require access.may_know_of(reader, score)

  address =
    smtp.Address.parse_international(reader.name) else fail jobs.give_up(error.other("bad address"))
  link: Href = "{site_url}/scores/{notice.score_id}"
  message = smtp.Mail {
    sender: smtp.Mailbox { name: "Fair Copy", address: mailer.sender },
    to: [smtp.Mailbox { name: "", address }],
    subject: notice.subject(score),
    text: "{notice.subject(score)}: {score.details.title}\n\n{link}\n",
  }

  with mail.Transport = mailer.relay { jobs.require_sent(mail.try_send("", message)) }
}
