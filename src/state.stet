// What the server saves, and the rules that it follows. rules.stet and booking_rules.stet spell
// those out, and access.stet says who may see what.
import server/members
import server/private_rows { Private }
import server/saved_state
import server/store
import ../share/slots { Slot }
import ./booking_rules
import ./day { Day, DayIndexes }
import ./invariants
import ./office
import ./roles { Role }
import ./rules

// A form shows the message that follows each `where`.
pub type UserName = Text
  where not it.is_blank() and it.char_count() <= 100, "Enter a name of up to 100 characters."

pub type SubjectName = Text
  where not it.is_blank() and it.char_count() <= 40 and it.bytes.all(byte => byte >= 32),
    "Enter a subject of up to 40 characters."

pub type Position = Text where it.char_count() <= 100, "Keep the position to 100 characters."
pub type Note = Text where it.char_count() <= 2_000, "Keep this to 2,000 characters."

// A subject is retired and never removed, since earlier days refer to it. `hue` numbers its color.
pub data Subject { name: SubjectName, hue: Int = 1, is_retired: Bool = false }

// Their interviewers can read the `briefing`.
pub data Candidate { name: UserName, email: Text, position: Position, briefing: Note }

pub data CandidateIndexes { email: store.Index<Text> }

pub CandidateIndexes is store.Indexes<Text, Private<Candidate>> {
  fn add_keys(edit self, _id: Text, row: Private<Candidate>) {
    address = row.read_for_index(@email).email.lower_ascii()
    @email.add_unique(address)
  }
}

pub data ApplicantIndexes { candidate: store.Index<Text> }

pub ApplicantIndexes is store.Indexes<Text, Text> {
  fn add_keys(edit self, _person_id: Text, candidate_id: Text) {
    @candidate.add_unique(candidate_id)
  }
}

// `reason` is what an interviewer wrote when they declined.
pub data Event { at: Moment, text: Text, reason: Note }

// A day, the colleague who is asked to cover one of its hours, and that hour.
pub type RequestKey = (Text, Text, Slot)

// Its `id` tells it from an earlier request for the same thing, whose mail may still be queued.
pub data Request { id: Text }

pub data RequestIndexes { hour: store.Index<(Text, Slot)> }

pub RequestIndexes is store.Indexes<RequestKey, Request> {
  fn add_keys(edit self, key: RequestKey, _request: Request) { @hour.add((key.1, key.2)) }
}

pub type State {
  // By user id. Show these to others, and not email addresses.
  pub names: store.Table<Text, UserName> = store.Table(),
  pub subjects: store.Table<Text, Subject> = store.Table(),  // by id
  pub last_subject_id: Text? = none,  // the one that closes any day that has it

  // Who can cover what, by subject and person. The row says when that was recorded.
  pub qualifications: store.Table<(Text, Text), Moment> = store.Table(),

  // The hours that each person has marked free. The row says when they did.
  pub free_hours: store.Table<(Text, Slot), Moment> = store.Table(),

  // The hours that each person has declined and not marked since. One that was booked then stays in
  // `free_hours` for the sake of that interview, but takes no other. The row says when they
  // declined.
  pub declined_hours: store.Table<(Text, Slot), Moment> = store.Table(),
  pub time_zone: Text = "UTC",
  pub candidates: store.Table<Text, Private<Candidate>, store.InMemory, CandidateIndexes> =
    store.Table(),

  // For each colleague who has a candidate's address, by user id, that candidate's id.
  // applicants.stet keeps this, and answers the questions about it.
  pub applicants: store.Table<Text, Text, store.InMemory, ApplicantIndexes> = store.Table(),
  pub days: store.Table<Text, Day, store.InMemory, DayIndexes> = store.Table(),

  // Who has declined a candidate for good, by candidate and person. The row says when.
  pub recusals: store.Table<(Text, Text), Moment> = store.Table(),
  pub history: store.Table<(Text, Text), Private<Event>> = store.Table(),  // by candidate and id

  // Those that haven't closed.
  pub requests: store.Table<RequestKey, Request, store.InMemory, RequestIndexes> = store.Table(),
}

pub State is store.Tables

pub fn State.is_booked(self, person_id: Str, slot: Slot) -> Bool {
  claim result == any id: Text { @days.row(id) is some(day) and day.books(person_id, slot) }

  @days.count_by(it => it.interviewer_hour, (person_id, slot)) > 0
}

// Each comes with its id.
pub fn State.days_of_candidate(self, candidate_id: Str) -> List<(Text, Day)> {
  claim every it in result {
    @days.row(it.0) == it.1 and it.1.candidate_id == candidate_id
  }

  claim every id: Text {
    if @days.row(id)?.candidate_id == candidate_id {
      any it in result { it.0 == id }
    }
  }

  @days.all_with_key(it => it.candidate, candidate_id).to_list()
}

// The ids of the days on which someone interviews at `since` or later, earliest first.
pub fn State.day_ids_of_interviewer(self, person_id: Str, since: Slot) -> List<Text> {
  @days.all_by(it => it.interviewer_hour).under(person_id).from((person_id, since)).keys()
}

pub const database = saved_state.Database<State>.new()

// Users sign in with an email address that they've shown is theirs. Their session is in a cookie.
pub const store_options: saved_state.Options = saved_state.Options {
  members: members.Options {
    token_transport: :cookie,
    names: :confirmed_emails,
    // So that an admin who leaves can be removed by another. Any admin can then demote or disable
    // the rest.
    top_role: Role.admin.rank(),
  },
}

pub State is saved_state.Stored {
  keeps_members = true
  keeps_jobs = true
  staff_role = Role.recruiter.rank()  // The lowest rank for an export that takes `Staff`.

  // This runs after every change. If a rule is broken, nothing is saved. Each `proved require` has
  // `stet prove` show that no mutation can break its rule.
  fn rules(before: State, after: State, edit tx: saved_state.Tx) {
    tx.guard_rule(
      "only recruiters set someone else's name",
      rules.may_change_names(before, after, tx),
    )

    kept_records = tx.keeps_rule(
      "only recruiters change their records",
      rules.may_change_records(before, after, tx),
    )
    proved require kept_records

    kept_hours = tx.keeps_rule(
      "only you can change your free hours",
      rules.may_change_hours(before, after, tx),
    )
    proved require kept_hours

    kept_declines = tx.keeps_rule(
      "a declined hour stays so until it's marked again",
      rules.declined_hours_stay(before, after, tx),
    )
    proved require kept_declines

    kept_requests = tx.keeps_rule(
      "only recruiters ask, and never for a declined hour",
      rules.may_change_requests(before, after, tx),
    )
    proved require kept_requests

    kept_closing = tx.keeps_rule(
      "a request closes when its day is staffed, changed or removed",
      rules.requests_close_with_their_day(before, after),
    )
    proved require kept_closing

    kept_zone =
      tx.keeps_rule("only an admin sets the time zone", rules.may_change_zone(before, after, tx))
    proved require kept_zone

    kept_days = tx.keeps_rule(
      "an interviewer can only give up their own interview",
      rules.may_change_days(before, after, tx),
    )
    proved require kept_days

    kept_recusals = tx.keeps_rule(
      "only you can decline a candidate, and it lasts",
      rules.may_change_recusals(before, after, tx),
    )
    proved require kept_recusals

    now = office.slot_at(before, tx.now)
    kept_bookings = tx.keeps_rule(
      "only someone who is qualified and free is booked",
      booking_rules.only_books_the_available(before, after, now),
    )
    proved require kept_bookings

    kept_coverage = tx.keeps_rule(
      "confirming covers every subject",
      booking_rules.booking_covers_every_subject(before, after),
    )
    proved require kept_coverage

    kept_booked_hours = tx.keeps_rule(
      "a booked hour stays marked free",
      booking_rules.booked_hours_stay_free(before, after),
    )
    proved require kept_booked_hours

    kept_begun = tx.keeps_rule(
      "an interview that has begun never changes",
      booking_rules.begun_interviews_stay(before, after, now),
    )
    proved require kept_begun

    kept_clock = tx.keeps_rule(
      "an interview that has begun stays begun",
      booking_rules.begun_interviews_stay_begun(before, now, office.slot_at(after, tx.now)),
    )
    proved require kept_clock

    kept_times = tx.keeps_rule(
      "a repair keeps the times if it can",
      booking_rules.repairs_keep_times(before, after, now),
    )
    proved require kept_times

    // `repairs_keep_times` asks the planner, as `confirm` does. This judges the rows without it.
    proved require tx.skips_proof or booking_rules.only_books_by_confirming(before, after, now)

    kept_ending = tx.keeps_rule(
      "the subject that goes last is never put earlier",
      booking_rules.last_subject_is_never_put_earlier(before, after),
    )
    proved require kept_ending

    kept_taken_off = tx.keeps_rule(
      "someone who is replaced stays off the day",
      booking_rules.the_replaced_stay_off(before, after),
    )
    proved require kept_taken_off

    kept_apart = tx.keeps_rule(
      "nobody is booked during their own day as a candidate",
      booking_rules.makes_no_clash(before, after, now),
    )
    proved require kept_apart

    tx.guard_rule(
      "a colleague is the candidate who has their address",
      rules.applicants_follow_addresses(before, after, tx),
    )

    // No mutation relies on the guard in `invariants`, or on the unique indexes, to stop it.
    proved require tx.skips_proof or if invariants.hold(before) { invariants.hold(after) }
  }

  // When a release first starts on saved rows, this runs with an empty `before`.
  fn invariants(before: State, after: State, edit checks: saved_state.Checks) {
    days_agree = before.days.size() > 0 or invariants.hold_of_every_day(after)
    checks.guard_rule("each day agrees with the other rows", days_agree)
  }
}
