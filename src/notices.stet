// Email that tells people when a score has moved. It never has a grade or a fee in it, but only a
// link.
import error
import json { Json }
import smtp
import server/jobs
import server/mail
import server/members { Member, Members }
import server/saved_state { Tx }
import ./access
import ./mail_settings { Mailer }
import ./score { Score }
import ./state { database }

// The score is read when the mail is sent, so news that has been overtaken isn't.
data Notice { score_id: Text, reader_id: Text, stage: Text, is_recount: Bool = false }

Notice is Json { is_saved = true }

data Notices {}

Notices is jobs.Queue {
  name = "notices"
  Value = Notice
}

fn news(score: Score, notice: Notice) -> Text {
  if notice.is_recount { return "The page count has changed" }
  match score.stage() {
    :grading => "You have a new commission"
    :sampling => "A sample is ready for you to grade"
    :held if notice.reader_id == score.engraver_id => "Your fee is held for review"
    :held => "A fee is held for your review"
    :offered => "Your fee is ready for your decision"
    :full_grading if score.has_had(:order_full) => "The house has ordered a full grading"
    :full_grading => "The engraver has asked for a full grading"
    :settled => "The full grading has settled your fee"
    :paid => "Your fee has been paid"
    :withdrawn => "Your commission has been withdrawn"
  }
}

// The ids of those who are to hear of the stage that the score is at.
fn readers_of(score: Score, accounts: Members) -> List<Text> {
  match score.stage() {
    :held => {
      reviewers = accounts.list().items.filter(member => access.may_review(member, score))
      reviewers.map(member => copy member.id) + [score.engraver_id]
    }
    :full_grading if score.has_had(:order_full) => [score.engraver_id, score.editor_id]
    :sampling | :full_grading => [score.editor_id]
    else => [score.engraver_id]
  }
}

// Call this in the change that turns `was` into `now`. Nobody is told of their own deed, or again
// of a stage that they've heard of.
pub fn queue(edit tx: Tx, score_id: Str, was: Score?, now: Score) {
  told: List<Text> = if was is some(earlier) and earlier.stage() == now.stage() {
    readers_of(earlier, tx.members)
  } else {
    []
  }

  for reader_id in readers_of(now, tx.members) {
    if reader_id == tx.user_id or told.has(reader_id) { continue }
    Notices {}.add(edit tx, reader_id, Notice { score_id, reader_id, stage: now.stage().name })
  }

  if now.history.last()?.recount is not none {
    reader_id = now.engraver_id
    Notices {}.add(edit tx, reader_id, Notice {
      score_id,
      reader_id,
      stage: now.stage().name,
      is_recount: true,
    })
  }
}

// Sends the notices until the server stops. `account_mail` logs what's wrong with the settings.
pub fn send_all() {
  (mailer, site_url) = (mail_settings.mailer(), mail_settings.site_url()) catch _ { return }
  Notices {}.run_calls(database, :one_peer, job => send(mailer, site_url, job.value))
}

fn send(mailer: Mailer, site_url: Href, notice: Notice) {
  score = database.state().scores.get(notice.score_id) else return
  reader = database.members().get(notice.reader_id) else return
  if is_overtaken(notice, score, database.members()) { return }
  if access.may_be_told(reader, score) { tell(mailer, site_url, reader, notice, score) }
}

fn is_overtaken(notice: Notice, score: Score, accounts: Members) -> Bool {
  // The fee goes by the new count, so an engraver who has locked meanwhile still needs to know.
  if notice.is_recount { return score.stage() is :withdrawn }
  score.stage().name != notice.stage or not readers_of(score, accounts).has(notice.reader_id)
}

// A claim in main.stet has all mail about a score go through here.
pub fn tell(mailer: Mailer, site_url: Href, reader: Member, notice: Notice, score: Score) {
  // Only someone who could open the link is told that the score exists.
  proved require access.may_know_of(reader, score)

  address =
    smtp.Address.parse_international(reader.name) else fail jobs.give_up(error.other("bad address"))
  link: Href = "{site_url}/scores/{notice.score_id}"
  message = smtp.Mail {
    sender: smtp.Mailbox { name: "Fair Copy", address: mailer.sender },
    to: [smtp.Mailbox { name: "", address }],
    subject: news(score, notice),
    text: "{news(score, notice)}: {score.details.title}\n\n{link}\n",
  }

  with mail.Transport = mailer.relay { jobs.require_sent(mail.try_send("", message)) }
}
