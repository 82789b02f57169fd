// Sends the queued notices through the relay.
import error
import smtp
import server/jobs { Queue }
import server/mail
import server/members { Member }
import server/saved_state { Tx }
import ./account_mail
import ./mail_settings { Mailer }
import ./notice_readers { readers }
import ./notice_wording
import ./notices { Notice, Notices }
import ./office
import ./state { database, State }

// Sends what's queued until the server stops. `account_mail` logs what's wrong with the settings.
// allow(mass-assignment): Only the server writes a notice.
pub fn send_queued() {
  (mailer, site_url) = account_mail.read_settings() catch _ { return }

  // One at a time for each person, so that a mail can't overtake one that was worded before it.
  options = jobs.Options { max_concurrent_per_owner: 1 }
  Notices {}.run(
    database,
    :one_peer,
    job => send(mailer, site_url, job.value),
    pass_on,
    options: options,
  )
}

// Mails just one of a notice's readers, and returns the notice for any others. So each is chosen as
// their mail goes, and a failure repeats nobody else's.
fn send(mailer: Mailer, site_url: Href, notice: Notice) -> Notice? {
  db = database.state()
  headline = notice_wording.headline(notice, db, office.slot_at(db, Clock.now())) else return none

  // The first screen has the latest state of things, except that a recruiter's has no requests.
  link: Href = if notice.news is :question(_) { "{site_url}/interviews" } else { site_url }

  // A mailbox that's gone, or full, mustn't keep the mail from the rest.
  var rest = copy notice, waiting = readers(notice), first_failure: error.Verdict<Text>? = none
  while not waiting.is_empty() {
    member = waiting.remove(0)
    (verdict, is_refused) = try_to_mail(mailer, link, member, headline)
    if verdict is :done(_) {
      if member.id == notice.addressee_id { return none }
      return Notice { ..rest, known_to: rest.known_to + [member.id] }
    }

    without = Notice { ..rest, refused: rest.refused + [member.id] }
    if verdict is :give_up(refusal, _) and not readers(without).is_empty() {
      Log.line("couldn't mail {member.id} about a day: {refusal}")
      return without
    }

    // Any other refusal may be the relay's own fault, so it's forgotten if every stand-in fails
    // too.
    if is_refused and member.id == notice.addressee_id {
      waiting = readers(without)
      rest = without
    }

    if first_failure is none { first_failure = verdict }
  }

  if first_failure is some(failure) { jobs.require_sent(failure) }
  none
}

fn pass_on(edit _db: State, edit tx: Tx, _sent: Notice, rest: Notice?) {
  if rest is some(notice) { notices.queue(edit tx, notice) }
}

// Also returns whether the relay refused the address, and didn't only defer it.
fn try_to_mail(
  mailer: Mailer,
  link: Href,
  member: Member,
  headline: Text,
) -> (error.Verdict<Text>, Bool) {
  address = smtp.Address.parse_international(member.name)
    else return (:give_up(error.other("bad address"), none), true)
  message = smtp.Mail {
    sender: smtp.Mailbox { name: "Interview Day Builder", address: mailer.sender },
    to: [smtp.Mailbox { name: "", address }],
    subject: headline,
    text: "{headline}\n\nSee the details at {link}\n",
  }

  // Each try has a new id, since it may be worded differently, and a mailbox would hide that.
  sent = mail.send(mailer.relay, message, mail.Options {})
  is_refused = sent is :rejected(receipt) and receipt.stage is :recipients
  (mail.verdict(sent), is_refused)
}
