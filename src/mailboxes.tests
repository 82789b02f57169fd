// The relay that scenes send their mail to, and reading what it has taken.
import server/scenarios { Checkpoint, set_peer, wait }
import ./account { address_of }

// Everyone who can be mailed in a scene, in the order in which their mail is listed.
pub const everyone: [Str] = ["admin", "Rita", "Sam", "Tia", "Uma", "Ann", "Bo", "Cy", "Di", "Mo"]

pub const needs_repair = "Needs repair: Tue, Mar 2 at 10 AM"

data Mail { reader: Text, subject: Text }

pub type Mailboxes { mails: List<Mail> }

// Lets some time pass, and then reads every notice that the relay has taken since the checkpoint.
pub fn mail_since(since: Checkpoint, waiting: Duration = 30m) -> Mailboxes {
  wait(waiting)
  var mails = List<Mail>()
  for reader in everyone {
    for sent in since.outgoing_calls("MAIL {address_of(reader)}") {
      subject = sent.header("subject")
      expect sent.body.lines()[0] == subject and not sent.contains("Zoe")
      mails.push(Mail { reader, subject })
    }
  }

  expect since.outgoing_calls("MAIL").size == mails.size
  Mailboxes { mails }
}

// Reads each mail as "Cy <- Can you interview…". One person's are in the order that they were sent.
pub fn Mailboxes.all(self) -> List<Text> { @mails.map(it => Text("{it.reader} <- {it.subject}")) }

pub fn Mailboxes.to(self, name: Str) -> List<Text> {
  @mails.filter(it => it.reader == name).map(it => it.subject)
}

// A name for each mail that has this subject.
pub fn Mailboxes.readers_of(self, subject: Str) -> List<Text> {
  @mails.filter(it => it.subject == subject).map(it => it.reader)
}

// Has the relay answer each mail to one person with this code. Unless it's `optional`, the scene
// fails if no mail gets that answer.
pub fn set_mailbox(name: Str, code: Int, optional: Bool = false) {
  refusal = scenarios.Behavior { response: :status(code), path: address_of(name) }
  scenarios.set_peer_behavior("smtp", refusal, optional)
}

pub fn stop_relay(optional: Bool = false) { set_peer("smtp", :down, optional) }

// The relay then takes everyone's mail again.
pub fn restore_relay() { set_peer("smtp", :ok, optional: true) }
