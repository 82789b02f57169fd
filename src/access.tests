import calls { Edit, Seen }
import server/access_test { Customer }
import server/scenarios { anonymous, Reply, TestClient }
import server/two_worlds
import ./account { joined, signed_in }
import ./agendas
import ./assignments
import ./candidates { add_candidate, Details, details_of }
import ./company { Company, Member }
import ./confirming
import ./days
import ./hours { march }
import ./main { play }
import ./openings
import ./people { invited }
import ./subjects

// This fails if a user can see or change what's another's, or use what's only for recruiters. It
// finds each export by itself. What the app is meant to share is listed here.
test "each route keeps users apart" with scenarios {
  set_time_limit(5m)
  access_test.run(play, set_up_users, [
    :shared("/_calls/account/join"),
    :shared("/_calls/reset/*"),
    :shared("/_calls/office/zones"),
  ])
}

// These play a scene twice, changing only a secret, and fail if any route then sends an outsider
// something different.
test "only recruiters can tell what a colleague's email address is" with scenarios {
  set_time_limit(5m)
  two_worlds.run(play, worlds => {
    (admin, (bo, _)) = (signed_in("admin"), invited("bo"))
    _ = worlds.secretly_either(
      owner: admin,
      outsiders: [bo, anonymous()],
      () => admin.post_call(Server.people.invite("Ann", "ann@example.com", :interviewer)),
      () => admin.post_call(Server.people.invite("Ann", "amy@example.com", :interviewer)),
    )
    bo.send(Server.hours.set_free([march(2, 9)], true))
  })
}

test "an interviewer can't tell why another declined" with scenarios {
  set_time_limit(10m)
  two_worlds.run(play, worlds => {
    firm = Company.with_confirmed_day()
    seen = Seen.of(firm.ann.upcoming()[0].assignment)
    _ = worlds.secretly_either(
      owner: firm.ann.client,
      outsiders: [firm.bo.client],
      () => firm.ann.client.post_call(Server.assignments.decline(seen, :hour, "Dentist")),
      () => firm.ann.client.post_call(Server.assignments.decline(seen, :candidate, "My ex")),
    )
  })
}

test "an interviewer can't tell their candidate's address, or who else has applied" with scenarios {
  set_time_limit(10m)
  two_worlds.run(play, worlds => {
    firm = Company.with_confirmed_day()
    _ = worlds.secretly_either(
      owner: firm.rita,
      outsiders: [firm.bo.client],
      () => keep_records(firm, "Yuri"),
      () => keep_records(firm, "Xena"),
    )
  })
}

fn keep_records(firm: Company, secret: Str) -> Reply {
  _ = add_candidate(firm.rita, secret)
  moved = Details { ..details_of("Zoe"), email: details_of("not {secret}").email }
  firm.rita.post_call(Server.candidates.update(firm.zoe, Edit.of(details_of("Zoe"), moved)))
}

// List what a lower role may use after `except`, so that a route that's added later is refused too.
const only_for_admins = """
  /_calls/people/* except /_calls/people/list /_calls/people/invite /_calls/people/withdraw
  /_calls/people/set_disabled
  """

// This is called for each of two users, on one server. If the test can't make an export work, it
// prints a line to add here, and a release waits for that.
fn set_up_users(name: Str) -> Customer {
  (user, signed_out, admin) = (Member(name), joined("old-{name}"), signed_in("admin"))
  expect signed_out.post("/_calls/sign_out", "").status() == 204
  ((clerk, _), (leaver, leaver_id)) =
    (invited("clerk-{name}", :recruiter), invited("left-{name}", :recruiter))
  book(admin, user)
  Customer {
    people: [user.client],
    staff: [copy admin, copy clerk],  // They may see every user's data.
    staff_only: [
      "/_calls/people/*", "/_calls/subjects/*", "/_calls/workloads/*", "/_calls/history/*",
      "/_calls/board/*", "/_calls/openings/*", "/_calls/agendas/*", "/_calls/confirming/*",
      "/_calls/days/*", "/_calls/candidates/*", "/_calls/office/set_zone",
    ],
    refused: [
      (signed_out, "/_calls/account/me"),
      (copy clerk, only_for_admins),
      (clerk, "/_calls/office/set_zone"),
    ],
    leavers: [(leaver, admin.new_call(Server.people.set_disabled(leaver_id, true)))],
  }
}

// Gives someone an interview, with a candidate and a subject that have their name.
fn book(recruiter: TestClient, member: Member) {
  subject_id = recruiter.send(Server.subjects.add("{member.name} studies"))
  candidate_id = add_candidate(recruiter, "{member.name} junior")
  recruiter.send(Server.subjects.set_covers(subject_id, member.id, true))
  member.set_free([9, 10, 11])
  member.set_free([11], is_free: false)
  day_id = recruiter.send(Server.days.add(candidate_id, march(2, 9), [subject_id]))
  plan = copy recruiter.send(Server.agendas.for_candidate(candidate_id))[0]
  recruiter.send(Server.confirming.confirm(Seen.of(plan.agenda), plan.proposals[0]))

  // The test can't make up this request by itself.
  second_id = recruiter.send(Server.subjects.add("{member.name} lore"))
  _ = recruiter.send(Server.openings.find(candidate_id, day_id, march(2, 9).date, [
    subject_id,
    second_id,
  ]))
}
