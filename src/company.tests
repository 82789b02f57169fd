// A small company, which most scenes start from.
import calls { Seen }
import test_tabs { BrowserTab }
import time
import server/scenarios { TestClient }
import ../share/plans { Colleague, Plan, Seat }
import ../share/slots { Slot }
import ./agendas
import ./assignments { Invitation, Scope }
import ./candidates { add_candidate }
import ./confirming
import ./days { SubjectIds }
import ./hours { march }
import ./people { invited }
import ./requests
import ./subjects

pub data Member { client: TestClient, id: Text, name: Text }

pub data Company {
  rita: TestClient,
  ann: Member,
  bo: Member,
  cy: Member,
  coding: Text,
  design: Text,
  zoe: Text,
}

// Rita recruits, and Zoe is her candidate. Ann and Cy cover Coding, and Bo covers Design. Ann and
// Bo are free on Tuesday at 10 and 11, and Cy has no hours yet.
pub fn Company.new() -> Company {
  rita = invited("Rita", :recruiter).0
  (ann, bo, cy) = (Member("Ann"), Member("Bo"), Member("Cy"))
  (coding, design) =
    (rita.send(Server.subjects.add("Coding")), rita.send(Server.subjects.add("Design")))
  firm = Company { zoe: add_candidate(rita, "Zoe"), rita, ann, bo, cy, coding, design }
  firm.qualify(firm.ann, firm.coding)
  firm.qualify(firm.bo, firm.design)
  firm.qualify(firm.cy, firm.coding)
  firm.ann.set_free([10, 11])
  firm.bo.set_free([10, 11])
  firm
}

// Zoe has Coding with Ann on Tuesday at 10, and Design with Bo at 11.
pub fn Company.with_confirmed_day() -> Company {
  firm = Company()
  firm.confirm(firm.add_day(firm.zoe))
  firm
}

pub fn Member.new(name: Str) -> Member {
  (client, id) = invited(name)
  Member { client, id, name }
}

pub fn Member.set_free(self, times: [time.Hour], is_free: Bool = true, day: Int = 2) {
  @client.send(Server.hours.set_free(times.map(hour => march(day, hour)), is_free))
}

pub fn Member.upcoming(self) -> List<Invitation> {
  @client.send(Server.assignments.mine()).upcoming
}

// Declines their next interview.
pub fn Member.decline(self, scope: Scope) {
  @client.send(Server.assignments.decline(Seen.of(@upcoming()[0].assignment), scope, ""))
}

// The hours that they're asked to cover.
pub fn Member.requests(self) -> List<Slot> { @client.send(Server.requests.mine()) }

pub fn Member.answer(self, hour: time.Hour, is_free: Bool, day: Int = 2) {
  @client.send(Server.requests.answer(march(day, hour), is_free))
}

pub fn Member.taking(self, subject_id: Str) -> Seat {
  Seat { subject_id, subject: "", hue: 1, interviewer: Colleague { id: @id, name: @name } }
}

pub fn Company.qualify(self, member: Member, subject_id: Str, can_cover: Bool = true) {
  @rita.send(Server.subjects.set_covers(subject_id, member.id, can_cover))
}

pub fn Company.set_last(self, subject_id: Str, goes_last: Bool = true) {
  @rita.send(Server.subjects.set_goes_last(subject_id, goes_last))
}

// Plans Coding and Design.
pub fn Company.add_day(
  self,
  candidate_id: Str,
  day: Int = 2,
  hour: time.Hour = 10,
) -> ignorable Plan {
  _ = @rita.send(Server.days.add(candidate_id, march(day, hour), [@coding, @design]))
  @latest(candidate_id)
}

// Changes the candidate's latest day as the form would, naming whoever it releases.
pub fn Company.change(self, candidate_id: Str, start: Slot, subject_ids: SubjectIds) {
  agenda = @latest(candidate_id).agenda
  named = @rita.send(Server.days.releases(agenda.id, start, subject_ids)).map(it => it.id)
  @rita.send(Server.days.change(Seen.of(agenda), start, subject_ids, named))
}

pub fn Company.latest(self, candidate_id: Str) -> Plan {
  copy @rita.send(Server.agendas.for_candidate(candidate_id))[0]
}

pub fn Company.open(self, candidate_id: Str) -> BrowserTab {
  @rita.open_tab("/candidates/{candidate_id}")
}

// Confirms the best proposal.
pub fn Company.confirm(self, plan: Plan) {
  @rita.send(Server.confirming.confirm(Seen.of(plan.agenda), plan.proposals[0]))
}

pub fn summary(seats: [Seat]) -> Text {
  seats.map(seat => "{seat.subject}: {seat.interviewer?.name else "nobody"}").join(", ")
}
