// Sends the queued notices through the relay. A job mails just one reader, and queues the notice
// again for any others. So each is chosen as their mail goes, and a failure repeats nobody else's.
import error
import smtp
import server/jobs { Queue }
import server/mail
import server/members { Member }
import server/saved_state { Tx }
import ./account_mail
import ./mail_settings { Mailer }
import ./notice_readers { readers }
import ./notice_wording
import ./notices { Notice, Notices }
import ./office
import ./state { database, State }

// A notice as it's worded for this try.
data Letter { mailer: read Mailer, headline: Text, link: Href }

// What became of a letter to one person.
type Outcome =
  | sent
  | refused(error.Error)   // for good
  | doubtful(error.Error)  // Their address was refused, but that may be the relay's own fault.
  | deferred(error.Error)  // as in an outage, or for a full mailbox

// What became of a notice. If it's stuck, its error tells the queue whether to try again.
type Progress = finished | passed_on(Notice) | stuck(error.Error)

// Sends what's queued until the server stops. `account_mail` logs what's wrong with the settings.
// allow(mass-assignment): Only the server writes a notice.
pub fn send_queued() {
  (mailer, site_url) = account_mail.read_settings() catch _ { return }

  // One at a time for each person, so that a mail can't overtake one that was worded before it.
  options = jobs.Options { max_concurrent_per_owner: 1 }
  Notices {}.run(
    database,
    :one_peer,
    job => send(mailer, site_url, job.value),
    queue_the_rest,
    options: options,
  )
}

// Returns the notice for any readers who may be left.
fn send(mailer: Mailer, site_url: Href, notice: Notice) -> Notice? {
  db = database.state()
  headline = try notice_wording.headline(notice, db, office.slot_at(db, Clock.now()))

  // The first screen has the latest state of things, except that a recruiter's has no requests.
  link: Href = if notice.news is :question(_) { "{site_url}/interviews" } else { site_url }
  letter = Letter { mailer, headline, link }
  progress = match readers(notice) {
    [reader] if reader.id == notice.addressee_id => mail_addressee(letter, notice, reader)
    stand_ins => mail_a_stand_in(letter, notice, stand_ins)
  }

  match progress {
    :finished => none
    :passed_on(rest) => rest
    :stuck(failure) => fail failure
  }
}

fn queue_the_rest(edit _db: State, edit tx: Tx, _sent: Notice, rest: Notice?) {
  if rest is some(notice) { notices.queue(edit tx, notice) }
}

fn mail_addressee(letter: Letter, notice: Notice, addressee: Member) -> Progress {
  match letter.send_to(addressee) {
    :sent => :finished
    :refused(failure) => pass_over(notice, addressee, failure)
    :deferred(failure) => :stuck(failure)

    // The relay isn't at fault if it takes a stand-in's mail. Otherwise she's tried again first.
    :doubtful(failure) => {
      rest = without(notice, addressee)
      progress = mail_a_stand_in(letter, rest, readers(rest))
      if progress is :passed_on(_) { progress } else { :stuck(failure) }
    }
  }
}

// Tries each in turn, so that one mailbox that's full doesn't keep the mail from the others.
fn mail_a_stand_in(letter: Letter, notice: Notice, stand_ins: [Member]) -> Progress {
  var overall = Progress.finished
  for reader in stand_ins {
    progress: Progress = match letter.send_to(reader) {
      :sent => :passed_on(Notice { ..notice, known_to: notice.known_to + [reader.id] })
      :refused(failure) => pass_over(notice, reader, failure)
      :doubtful(failure) | :deferred(failure) => :stuck(failure)
    }

    if progress is :passed_on(_) { return progress }
    if overall is :finished { overall = progress }  // The first failure is the one that's reported.
  }

  overall
}

// Leaves out a reader who has been refused for good. If there's no other, the queue gives up.
fn pass_over(notice: Notice, reader: Member, failure: error.Error) -> Progress {
  rest = without(notice, reader)
  if readers(rest).is_empty() { return :stuck(failure) }
  Log.line("couldn't mail {reader.id} about a day: {failure}")
  :passed_on(rest)
}

fn without(notice: Notice, reader: Member) -> Notice {
  Notice { ..notice, refused: notice.refused + [reader.id] }
}

fn Letter.send_to(self, reader: Member) -> Outcome {
  address = smtp.Address.parse_international(reader.name)
    else return :refused(jobs.give_up(error.other("bad address")))
  message = smtp.Mail {
    sender: smtp.Mailbox { name: "Interview Day Builder", address: @mailer.sender },
    to: [smtp.Mailbox { name: "", address }],
    subject: @headline,
    text: "{@headline}\n\nSee the details at {@link}\n",
  }

  // Each try has a new id, since it may be worded differently, and a mailbox would hide that.
  reply = mail.send(@mailer.relay, message, mail.Options {})
  is_address_refused = reply is :rejected(receipt) and receipt.stage is :recipients
  verdict = mail.verdict(reply)
  jobs.require_sent(verdict) catch failure {
    if verdict is :give_up(_, _) { return :refused(failure) }
    return if is_address_refused { :doubtful(failure) } else { :deferred(failure) }
  }

  :sent
}
