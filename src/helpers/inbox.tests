// Reads the mail that the server has sent.
import server/scenarios { Checkpoint, wait }

// What they've been mailed about, in order. A mail's text begins with its subject.
pub fn subjects(name: Str, since: Checkpoint) -> List<Text> {
  wait(20s)
  since.outgoing_calls("MAIL {name}@example.com").map(it => Text(it.body.cut(':').0))
}

// How many mails Bo, Cy and Di have had.
pub fn mail_counts(since: Checkpoint) -> List<Int> {
  ["bo", "cy", "di"].map(name => subjects(name, since).size)
}
