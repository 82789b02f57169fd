// The people whom most scenes start from, and what they do. Start from a `Company`, from a `Cast`
// if someone has to be asked for an hour, or from a `Panel` for a third subject.
import calls { Seen }
import test_tabs { BrowserTab }
import time
import server/scenarios { TestClient }
import ../share/plans { Colleague, Plan, Seat }
import ../share/slots { Slot }
import ./agendas
import ./assignments { Invitation, Scope }
import ./candidates { add_candidate }
import ./confirming
import ./days { SubjectIds }
import ./hours
import ./people { invited }
import ./requests
import ./subjects

// Every scene starts on Monday, March 1, 2027, just after 9 AM in UTC.
pub fn march(day: Int, hour: time.Hour) -> Slot {
  Slot { date: time.Date.of(2027, 3, day) else panic("not in March"), hour }
}

// ## The company

pub data Member { client: TestClient, id: Text, name: Text }

pub data Company {
  rita: TestClient,
  ann: Member,
  bo: Member,
  cy: Member,
  coding: Text,
  design: Text,
  zoe: Text,
}

// Rita recruits, and Zoe is her candidate. Ann and Cy cover Coding, and Bo covers Design. Ann and
// Bo are free on Tuesday at 10 and 11, and Cy has no hours yet.
pub fn Company.new() -> Company {
  rita = invited("Rita", :recruiter).0
  (ann, bo, cy) = (Member("Ann"), Member("Bo"), Member("Cy"))
  (coding, design) =
    (rita.send(Server.subjects.add("Coding")), rita.send(Server.subjects.add("Design")))
  firm = Company { zoe: add_candidate(rita, "Zoe"), rita, ann, bo, cy, coding, design }
  firm.qualify(firm.ann, firm.coding)
  firm.qualify(firm.bo, firm.design)
  firm.qualify(firm.cy, firm.coding)
  firm.ann.set_free([10, 11])
  firm.bo.set_free([10, 11])
  firm
}

// Zoe's short day is confirmed, as Coding with Ann on Tuesday at 10, and Design with Bo at 11.
pub fn Company.with_short_day() -> Company {
  firm = Company()
  firm.confirm(firm.add_day(firm.zoe))
  firm
}

// ## With more people to ask

// Zoe's short day is confirmed. Sam recruits too, and Di, like Cy, covers Coding and has no free
// hours.
pub data Cast { firm: Company, sam: TestClient, di: Member }

pub fn Cast.new() -> Cast {
  (firm, di) = (Company.with_short_day(), Member("Di"))
  firm.qualify(di, firm.coding)
  Cast { firm, sam: invited("Sam", :recruiter).0, di }
}

// Ann has then declined the whole date.
pub fn Cast.without_ann() -> Cast {
  cast = Cast()
  cast.firm.ann.decline(:date)
  cast
}

// Sam plans Coding alone for Yuri, whose id is returned.
pub fn Cast.plan_yuri(self, day: Int = 2) -> Text {
  yuri = add_candidate(@sam, "Yuri")
  _ = @sam.send(Server.days.add(yuri, march(day, 10), [@firm.coding]))
  yuri
}

// ## With a third subject

pub data Panel { firm: Company, mo: Member, manager: Text }

// Mo covers Manager. He, Ann and Bo are free on Tuesday at 10, 11 and 12.
pub fn Panel.new() -> Panel {
  (firm, mo) = (Company(), Member("Mo"))
  manager = firm.rita.send(Server.subjects.add("Manager"))
  firm.qualify(mo, manager)
  for member in [firm.ann, firm.bo, mo] { member.set_free([10, 11, 12]) }
  Panel { firm, mo, manager }
}

pub fn Panel.with_short_day() -> Panel {
  panel = Panel()
  panel.firm.confirm(panel.firm.add_day(panel.firm.zoe))
  panel
}

// Zoe's long day is her short one, and then Manager with Mo at 12. No subject goes last.
pub fn Panel.with_long_day() -> Panel {
  Panel { firm, mo, manager } = Panel()
  _ = firm.rita.send(Server.days.add(firm.zoe, march(2, 10), [firm.coding, firm.design, manager]))
  firm.confirm(firm.latest(firm.zoe))
  Panel { firm, mo, manager }
}

// Rita has ticked Manager, Coding and Design for Zoe at 10, and confirmed nothing yet.
pub fn Panel.with_planned_day(manager_goes_last: Bool = true) -> Panel {
  Panel { firm, mo, manager } = Panel()
  if manager_goes_last { firm.set_last(manager) }
  _ = firm.rita.send(Server.days.add(firm.zoe, march(2, 10), [manager, firm.coding, firm.design]))
  Panel { firm, mo, manager }
}

// That day was confirmed while Manager went last, which made it the long day.
pub fn Panel.with_manager_last() -> Panel {
  panel = Panel.with_planned_day()
  panel.firm.confirm(panel.firm.latest(panel.firm.zoe))
  panel
}

// That day was confirmed as it was ticked, and only then was Manager set to go last.
pub fn Panel.with_manager_first() -> Panel {
  panel = Panel.with_planned_day(manager_goes_last: false)
  panel.firm.confirm(panel.firm.latest(panel.firm.zoe))
  panel.firm.set_last(panel.manager)
  panel
}

// ## What a colleague does

pub fn Member.new(name: Str) -> Member {
  (client, id) = invited(name)
  Member { client, id, name }
}

pub fn Member.set_free(self, times: [time.Hour], is_free: Bool = true, day: Int = 2) {
  @client.send(Server.hours.set_free(times.map(hour => march(day, hour)), is_free))
}

pub fn Member.upcoming(self) -> List<Invitation> {
  @client.send(Server.assignments.mine()).upcoming
}

// Declines their next interview.
pub fn Member.decline(self, scope: Scope) {
  @client.send(Server.assignments.decline(Seen.of(@upcoming()[0].assignment), scope, ""))
}

// The hours that they're asked to cover.
pub fn Member.requests(self) -> List<Slot> { @client.send(Server.requests.mine()) }

pub fn Member.answer(self, hour: time.Hour, is_free: Bool, day: Int = 2) {
  @client.send(Server.requests.answer(march(day, hour), is_free))
}

pub fn Member.taking(self, subject_id: Str) -> Seat {
  Seat { subject_id, subject: "", hue: 1, interviewer: Colleague { id: @id, name: @name } }
}

// ## What Rita does

pub fn Company.qualify(self, member: Member, subject_id: Str, can_cover: Bool = true) {
  @rita.send(Server.subjects.set_covers(subject_id, member.id, can_cover))
}

pub fn Company.set_last(self, subject_id: Str, goes_last: Bool = true) {
  @rita.send(Server.subjects.set_goes_last(subject_id, goes_last))
}

// Plans Coding and Design.
pub fn Company.add_day(
  self,
  candidate_id: Str,
  day: Int = 2,
  hour: time.Hour = 10,
) -> ignorable Plan {
  _ = @rita.send(Server.days.add(candidate_id, march(day, hour), [@coding, @design]))
  @latest(candidate_id)
}

// Changes the candidate's latest day as the form would, naming whoever it releases.
pub fn Company.change(self, candidate_id: Str, start: Slot, subject_ids: SubjectIds) {
  agenda = @latest(candidate_id).agenda
  named = @rita.send(Server.days.releases(agenda.id, start, subject_ids)).map(it => it.id)
  @rita.send(Server.days.change(Seen.of(agenda), start, subject_ids, named))
}

pub fn Company.latest(self, candidate_id: Str) -> Plan {
  copy @rita.send(Server.agendas.for_candidate(candidate_id))[0]
}

pub fn Company.open(self, candidate_id: Str) -> BrowserTab {
  @rita.open_tab("/candidates/{candidate_id}")
}

// Confirms the best proposal.
pub fn Company.confirm(self, plan: Plan) {
  @rita.send(Server.confirming.confirm(Seen.of(plan.agenda), plan.proposals[0]))
}

pub fn summary(seats: [Seat]) -> Text {
  seats.map(seat => "{seat.subject}: {seat.interviewer?.name else "nobody"}").join(", ")
}
