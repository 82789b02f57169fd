import calls { Edit, Seen }
import time
import server/access_test { Customer }
import server/scenarios { anonymous, Reply, TestClient }
import server/two_worlds
import ./account { joined, signed_in }
import ./agendas
import ./assignments
import ./candidates { add_candidate, Details, details_of }
import ./company { Company, march, Member }
import ./confirming
import ./cover
import ./days
import ./hours
import ./main { play }
import ./openings
import ./people { invited }
import ./requests
import ./subjects

// This fails if a user can see or change what's another's, or use what's only for recruiters. It
// finds each export by itself. What the app is meant to share is listed here.
test "each route keeps users apart" with scenarios {
  set_time_limit(5m)
  access_test.run(play, set_up_users, [
    :shared("/_calls/account/join"),
    :shared("/_calls/reset/*"),
    :shared("/_calls/office/zones"),
  ])
}

// These play a scene twice, changing only a secret, and fail if any route then sends an outsider
// something different.
test "only recruiters can tell what a colleague's email address is" with scenarios {
  set_time_limit(5m)
  two_worlds.run(play, worlds => {
    (admin, (bo, bo_id), visitor) = (signed_in("admin"), invited("bo"), anonymous())
    _ = worlds.secretly_either(
      owner: admin,
      outsiders: [bo, visitor],
      () => admin.post_call(Server.people.invite("Ann", "ann@example.com", :interviewer)),
      () => admin.post_call(Server.people.invite("Ann", "amy@example.com", :interviewer)),
    )
    bo.send(Server.hours.set_free([march(2, 9)], true))
    search = Server.openings.find(add_candidate(admin, "Zoe"), none, march(2, 9).date, [
      admin.send(Server.subjects.add("Coding")),
    ])
    expect bo.send(search) fails e and e.kind is :forbidden
    expect visitor.send(search) fails e and e.kind is :signed_out
    ask(admin, Member { client: bo, id: bo_id, name: "bo" })
  })
}

test "an interviewer can't tell why another declined" with scenarios {
  set_time_limit(10m)
  two_worlds.run(play, worlds => {
    firm = Company.with_short_day()
    seen = Seen.of(firm.ann.upcoming()[0].assignment)
    _ = worlds.secretly_either(
      owner: firm.ann.client,
      outsiders: [firm.bo.client],
      () => firm.ann.client.post_call(Server.assignments.decline(seen, :hour, "Dentist")),
      () => firm.ann.client.post_call(Server.assignments.decline(seen, :candidate, "My ex")),
    )
    pry_as_bo(firm)
  })
}

test "an interviewer can't tell their candidate's address, or who else has applied" with scenarios {
  set_time_limit(10m)
  two_worlds.run(play, worlds => {
    firm = Company.with_short_day()
    _ = worlds.secretly_either(
      owner: firm.rita,
      outsiders: [firm.bo.client],
      () => keep_records(firm, "Yuri"),
      () => keep_records(firm, "Xena"),
    )
    pry_as_bo(firm)
  })
}

test "an interviewer can't tell when another is free, or booked" with scenarios {
  set_time_limit(10m)
  two_worlds.run(play, worlds => {
    firm = Company.with_short_day()
    yuri = add_candidate(firm.rita, "Yuri")
    _ = worlds.secretly_either(
      owner: firm.cy.client,
      outsiders: [firm.bo.client],
      () => book_cy(firm, yuri, 14),
      () => book_cy(firm, yuri, 15),
    )
    pry_as_bo(firm)
    week = firm.bo.client.send(Server.hours.week(none))
    expect week.free == [march(2, 10), march(2, 11)] and week.booked == [march(2, 11)]
    expect firm.bo.client.send(Server.hours.week(march(9, 0).date)).like_last_week
      == [march(9, 10), march(9, 11)]
  })
}

test "someone who is asked for an hour can't tell which candidate it's for" with scenarios {
  set_time_limit(10m)
  two_worlds.run(play, worlds => {
    firm = Company.with_short_day()
    (yuri, xena) = (add_candidate(firm.rita, "Yuri"), add_candidate(firm.rita, "Xena"))
    _ = worlds.secretly_either(
      owner: firm.rita,
      outsiders: [firm.bo.client],
      () => ask_bo(firm, yuri),
      () => ask_bo(firm, xena),
    )
    expect firm.bo.requests() == [march(3, 10), march(3, 11)]
    firm.bo.answer(10, true, day: 3)
    pry_as_bo(firm)
  })
}

// If Bo weren't refused, these would tell him who is on Zoe's day, and when others are free.
fn pry_as_bo(firm: Company) {
  (bo, agenda) = (firm.bo.client, firm.latest(firm.zoe).agenda)
  search = Server.openings.find(firm.zoe, agenda.id, agenda.start.date, [firm.coding])
  expect bo.send(search) fails e and e.kind is :forbidden
  for member in [firm.ann, firm.bo] {
    expect bo.send(Server.days.take_off(Seen.of(agenda), member.id)) fails e
      and e.kind is :forbidden
  }

  expect bo.send(Server.cover.ask(agenda.id, firm.cy.id, march(2, 10))) fails e
    and e.kind is :forbidden
  expect bo.send(Server.days.releases(agenda.id, march(3, 10), [firm.coding])) fails e
    and e.kind is :forbidden
  expect bo.send(Server.days.change(Seen.of(agenda), march(3, 10), [firm.coding], [])) fails e
    and e.kind is :forbidden
  expect firm.bo.answer(12, true) fails e and e.kind is :invalid
  ask(firm.rita, firm.bo)
}

fn book_cy(firm: Company, candidate_id: Str, hour: time.Hour) -> Reply {
  firm.cy.set_free([hour])
  plan = firm.plan(candidate_id, [firm.coding], hour: hour)
  firm.rita.post_call(Server.confirming.confirm(Seen.of(plan.agenda), plan.proposals[0]))
}

fn ask_bo(firm: Company, candidate_id: Str) -> Reply {
  day_id = copy firm.plan_short_day(candidate_id, day: 3).agenda.id
  firm.rita.send(Server.cover.ask(day_id, firm.bo.id, march(3, 10)))
  firm.rita.post_call(Server.cover.ask(day_id, firm.bo.id, march(3, 11)))
}

fn keep_records(firm: Company, secret: Str) -> Reply {
  _ = add_candidate(firm.rita, secret)
  moved = Details { ..details_of("Zoe"), email: details_of("not {secret}").email }
  firm.rita.post_call(Server.candidates.update(firm.zoe, Edit.of(details_of("Zoe"), moved)))
}

// List what a lower role may use after `except`, so that a route that's added later is refused too.
const only_for_admins = """
  /_calls/people/* except /_calls/people/list /_calls/people/invite /_calls/people/withdraw
  /_calls/people/set_disabled
  """

// This is called for each of two users, on one server. If the test can't make an export work, it
// prints a line to add here, and a release waits for that.
fn set_up_users(name: Str) -> Customer {
  (user, signed_out, admin) = (Member(name), joined("old-{name}"), signed_in("admin"))
  expect signed_out.post("/_calls/sign_out", "").status() == 204
  ((clerk, _), (leaver, leaver_id)) =
    (invited("clerk-{name}", :recruiter), invited("left-{name}", :recruiter))
  book(admin, user)
  ask(admin, user)

  // A week has no names in it, so each user is told by a date that's only in theirs.
  user.set_free([15], day: if name == access_test.names[0] { 4 } else { 5 })
  Customer {
    people: [user.client],
    staff: [copy admin, copy clerk],  // They may see every user's data.
    staff_only: [
      "/_calls/people/*", "/_calls/subjects/*", "/_calls/workloads/*", "/_calls/history/*",
      "/_calls/board/*", "/_calls/openings/*", "/_calls/agendas/*", "/_calls/confirming/*",
      "/_calls/days/*", "/_calls/candidates/*", "/_calls/office/set_zone", "/_calls/cover/*",
    ],
    refused: [
      (signed_out, "/_calls/account/me"),
      (copy clerk, only_for_admins),
      (clerk, "/_calls/office/set_zone"),
    ],
    leavers: [(leaver, admin.new_call(Server.people.set_disabled(leaver_id, true)))],
  }
}

// Gives someone an interview, with a candidate and a subject that have their name.
fn book(recruiter: TestClient, member: Member) {
  subject_id = recruiter.send(Server.subjects.add("{member.name} studies"))
  candidate_id = add_candidate(recruiter, "{member.name} junior")
  recruiter.send(Server.subjects.set_covers(subject_id, member.id, true))
  member.set_free([9, 10, 11])
  member.set_free([11], is_free: false)
  day_id = recruiter.send(Server.days.add(candidate_id, march(2, 9), [subject_id]))
  plan = copy recruiter.send(Server.agendas.for_candidate(candidate_id))[0]
  recruiter.send(Server.confirming.confirm(Seen.of(plan.agenda), plan.proposals[0]))

  // The test can't make up this request by itself.
  second_id = recruiter.send(Server.subjects.add("{member.name} lore"))
  _ = recruiter.send(Server.openings.find(candidate_id, day_id, march(2, 9).date, [
    subject_id,
    second_id,
  ]))
}

// Leaves someone with one request answered and one waiting, on a date that's only theirs.
fn ask(recruiter: TestClient, member: Member) {
  subject_id = recruiter.send(Server.subjects.add("{member.name} craft"))
  candidate_id = add_candidate(recruiter, "{member.name} senior")
  recruiter.send(Server.subjects.set_covers(subject_id, member.id, true))
  date = if member.name == access_test.names[0] { 4 } else { 5 }
  for slot in [march(date, 9), march(date, 10)] {
    day_id = recruiter.send(Server.days.add(candidate_id, slot, [subject_id]))
    recruiter.send(Server.cover.ask(day_id, member.id, slot))
  }

  member.client.send(Server.requests.answer(march(date, 9), false))
}
