// Helpers for reading the mail that a scene has sent.
import server/scenarios { Checkpoint, wait }

// The first line of each mail that someone has been sent.
pub fn mail_to(name: Str, since: Checkpoint) -> List<Text> {
  whole_mail_to(name, since).map(((_, text)) => Text(text.lines()[0]))
}

// The subject and the text of each.
pub fn whole_mail_to(name: Str, since: Checkpoint) -> List<(Text, Text)> {
  wait(10s)
  since.outgoing_calls("MAIL {name}@example.com")
    .map(call => (call.header("Subject"), copy call.body))
}

// The subject and the text that a mail with this news should have.
pub fn whole_mail(news: Str, score_id: Str, title: Str = "Trio") -> (Text, Text) {
  (news, "{news}: {title}\n\nhttps://app.example/scores/{score_id}\n")
}
