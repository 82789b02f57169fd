// The people whom most scenes start from, and what they do. Start from a `Company`, from a `Cast`
// if someone has to be asked for an hour, or from a `Panel` for a third subject.
import calls { Seen }
import test_tabs { BrowserTab }
import time
import server/scenarios { TestClient, wait }
import ../share/plans { Colleague, Plan, Seat }
import ../share/slots { Slot }
import ./account { signed_in }
import ./agendas
import ./assignments { OwnInterview, Scope }
import ./candidates { add_candidate }
import ./confirming
import ./cover
import ./days { SubjectIds }
import ./history
import ./hours
import ./openings
import ./people { id_of, invited }
import ./requests
import ./roles { Role }
import ./subjects

// Every scene starts on Monday, March 1, 2027, just after 9 AM in UTC.
pub fn march(day: Int, hour: time.Hour) -> Slot {
  Slot { date: time.Date.of(2027, 3, day) else panic("not in March"), hour }
}

// ## The company

pub data Member { client: TestClient, id: Text, name: Text }

pub data Company {
  rita: TestClient,
  ann: Member,
  bo: Member,
  cy: Member,
  coding: Text,
  design: Text,
  zoe: Text,
}

// Rita recruits, and Zoe is her candidate. Ann and Cy cover Coding, and Bo covers Design. Ann and
// Bo are free on Tuesday at 10 and 11, and Cy has no hours yet.
pub fn Company.new() -> Company {
  rita = invited("Rita", :recruiter).0
  (ann, bo, cy) = (Member("Ann"), Member("Bo"), Member("Cy"))
  (coding, design) =
    (rita.send(Server.subjects.add("Coding")), rita.send(Server.subjects.add("Design")))
  firm = Company { zoe: add_candidate(rita, "Zoe"), rita, ann, bo, cy, coding, design }
  firm.qualify(firm.ann, firm.coding)
  firm.qualify(firm.bo, firm.design)
  firm.qualify(firm.cy, firm.coding)
  firm.ann.set_free([10, 11])
  firm.bo.set_free([10, 11])
  firm
}

// Zoe's short day is confirmed, as Coding with Ann on Tuesday at 10, and Design with Bo at 11.
pub fn Company.with_short_day() -> Company {
  firm = Company()
  firm.confirm(firm.plan_short_day(firm.zoe))
  firm
}

// ## With more people to ask

// Zoe's short day is confirmed. Sam recruits too, and Di, like Cy, covers Coding and has no free
// hours.
pub data Cast { firm: Company, sam: TestClient, di: Member }

pub fn Cast.new() -> Cast {
  (firm, di) = (Company.with_short_day(), Member("Di"))
  firm.qualify(di, firm.coding)
  Cast { firm, sam: invited("Sam", :recruiter).0, di }
}

// Ann has then declined the whole date, and the mail about that has gone.
pub fn Cast.without_ann() -> Cast {
  cast = Cast()
  cast.firm.ann.decline(:date)
  wait(30s)
  cast
}

// Sam plans Coding alone for Yuri, whose id is returned.
pub fn Cast.plan_yuri(self, day: Int = 2) -> Text {
  yuri = add_candidate(@sam, "Yuri")
  @firm.run_by(@sam).plan(yuri, [@firm.coding], day: day)
  yuri
}

// ## With a third subject

pub data Panel { firm: Company, mo: Member, manager: Text }

// Mo covers Manager. He, Ann and Bo are free on Tuesday at 10, 11 and 12.
pub fn Panel.new() -> Panel {
  (firm, mo) = (Company(), Member("Mo"))
  manager = firm.rita.send(Server.subjects.add("Manager"))
  firm.qualify(mo, manager)
  for member in [firm.ann, firm.bo, mo] { member.set_free([10, 11, 12]) }
  Panel { firm, mo, manager }
}

pub fn Panel.with_short_day() -> Panel {
  panel = Panel()
  panel.firm.confirm(panel.firm.plan_short_day(panel.firm.zoe))
  panel
}

// Zoe's long day is her short one, and then Manager with Mo at 12. No subject goes last.
pub fn Panel.with_long_day() -> Panel {
  Panel { firm, mo, manager } = Panel()
  firm.confirm(firm.plan(firm.zoe, [firm.coding, firm.design, manager]))
  Panel { firm, mo, manager }
}

// Rita has ticked Manager, Coding and Design for Zoe at 10, and confirmed nothing yet.
pub fn Panel.with_planned_day(manager_goes_last: Bool = true) -> Panel {
  Panel { firm, mo, manager } = Panel()
  if manager_goes_last { firm.set_last(manager) }
  firm.plan(firm.zoe, [manager, firm.coding, firm.design])
  Panel { firm, mo, manager }
}

// That day was confirmed while Manager went last, which made it the long day.
pub fn Panel.with_manager_last() -> Panel {
  panel = Panel.with_planned_day()
  panel.firm.confirm(panel.firm.latest(panel.firm.zoe))
  panel
}

// That day was confirmed as it was ticked, and only then was Manager set to go last.
pub fn Panel.with_manager_first() -> Panel {
  panel = Panel.with_planned_day(manager_goes_last: false)
  panel.firm.confirm(panel.firm.latest(panel.firm.zoe))
  panel.firm.set_last(panel.manager)
  panel
}

// ## What a colleague does

pub fn Member.new(name: Str) -> Member {
  (client, id) = invited(name)
  Member { client, id, name }
}

pub fn Member.set_free(self, times: [time.Hour], is_free: Bool = true, day: Int = 2) {
  @client.send(Server.hours.set_free(times.map(hour => march(day, hour)), is_free))
}

pub fn Member.upcoming(self) -> List<OwnInterview> {
  @client.send(Server.assignments.mine()).upcoming
}

// Declines their next interview.
pub fn Member.decline(self, scope: Scope) {
  @client.send(Server.assignments.decline(Seen.of(@upcoming()[0].assignment), scope, ""))
}

// The hours that they're asked to cover.
pub fn Member.requests(self) -> List<Slot> { @client.send(Server.requests.mine()) }

pub fn Member.answer(self, hour: time.Hour, is_free: Bool, day: Int = 2) {
  @client.send(Server.requests.answer(march(day, hour), is_free))
}

pub fn Member.taking(self, subject_id: Str) -> Seat {
  Seat { subject_id, subject: "", hue: 1, interviewer: Colleague { id: @id, name: @name } }
}

// ## What an admin does

pub type Standing = recruiting | demoted | disabled

pub fn set_standing(admin: TestClient, name: Str, standing: Standing) {
  (id, role) =
    (id_of(admin, name), if standing is :demoted { Role.interviewer } else { :recruiter })
  admin.send(Server.people.set_role(id, role))
  admin.send(Server.people.set_disabled(id, standing is :disabled))
}

// ## What Rita does
// Where these take a candidate's id, they're about that candidate's latest day.

// The same company, with another recruiter in Rita's place.
pub fn Company.run_by(self, recruiter: TestClient) -> Company {
  Company { ..self, rita: recruiter }
}

pub fn Company.qualify(self, member: Member, subject_id: Str, can_cover: Bool = true) {
  @rita.send(Server.subjects.set_covers(subject_id, member.id, can_cover))
}

pub fn Company.set_last(self, subject_id: Str, goes_last: Bool = true) {
  @rita.send(Server.subjects.set_goes_last(subject_id, goes_last))
}

pub fn Company.plan(
  self,
  candidate_id: Str,
  subject_ids: SubjectIds,
  hour: time.Hour = 10,
  day: Int = 2,
) -> ignorable Plan {
  _ = @rita.send(Server.days.add(candidate_id, march(day, hour), subject_ids))
  @latest(candidate_id)
}

pub fn Company.plan_short_day(self, candidate_id: Str, day: Int = 2) -> ignorable Plan {
  @plan(candidate_id, [@coding, @design], day: day)
}

// Confirms the best proposal.
pub fn Company.confirm(self, plan: Plan) {
  @rita.send(Server.confirming.confirm(Seen.of(plan.agenda), plan.proposals[0]))
}

// Changes a day as the form would, naming whoever it releases.
pub fn Company.change(
  self,
  candidate_id: Str,
  subject_ids: SubjectIds,
  hour: time.Hour = 10,
  day: Int = 2,
) {
  (seen, start) = (Seen.of(@latest(candidate_id).agenda), march(day, hour))
  released = @rita.send(Server.days.releases(seen.value.id, start, subject_ids)) catch refusal {
    // The form can be sent all the same, so saving has to be refused too.
    expect @rita.send(Server.days.change(seen, start, subject_ids, [])) fails e
      and e.message == refusal.message
    fail refusal
  }

  @rita.send(Server.days.change(seen, start, subject_ids, released.map(it => it.id)))
}

pub fn Company.take_off(self, candidate_id: Str, member: Member) {
  @rita.send(Server.days.take_off(Seen.of(@latest(candidate_id).agenda), member.id))
}

// Ann loses her interview with Zoe, by her own doing or by that of the recruiter with this name.
pub fn Company.make_gap(self, name: Str) {
  if name == "Ann" { return @ann.decline(:hour) }
  @run_by(signed_in(name)).take_off(@zoe, @ann)
}

pub fn Company.cancel(self, candidate_id: Str) {
  @rita.send(Server.days.cancel(Seen.of(@latest(candidate_id).agenda)))
}

pub fn Company.delete(self, candidate_id: Str) {
  @rita.send(Server.candidates.delete(Seen.of(@rita.send(Server.candidates.one(candidate_id)))))
}

pub fn Company.ask(self, candidate_id: Str, member: Member, hour: time.Hour, day: Int = 2) {
  @rita.send(Server.cover.ask(@latest(candidate_id).agenda.id, member.id, march(day, hour)))
}

// ## What Rita sees

pub fn Company.open(self, candidate_id: Str) -> BrowserTab {
  @rita.open_tab("/candidates/{candidate_id}")
}

pub fn Company.latest(self, candidate_id: Str) -> Plan {
  copy @rita.send(Server.agendas.for_candidate(candidate_id))[0]
}

// Reads what's saved as "Coding: nobody, Design: Bo".
pub fn Company.lineup(self, candidate_id: Str) -> Text {
  summary(@latest(candidate_id).agenda.seats)
}

// Reads each proposal in the same way, with the best first.
pub fn Company.proposals(self, candidate_id: Str) -> List<Text> {
  @latest(candidate_id).proposals.map(seats => summary(seats))
}

fn summary(seats: [Seat]) -> Text {
  seats.map(seat => "{seat.subject}: {seat.interviewer?.name else "nobody"}").join(", ")
}

// This week's starting hours for a new day, or for changing the one that has `day_id`.
pub fn Company.suggested(
  self,
  candidate_id: Str,
  subject_ids: SubjectIds,
  day_id: Text? = none,
) -> List<Slot> {
  @rita.send(Server.openings.find(candidate_id, day_id, march(1, 0).date, subject_ids))
}

// Reads who could help as "1: Cy 10*, Cy 11", after the shortfall. A star is "Nobody moves".
pub fn Company.help_for(self, candidate_id: Str) -> Text {
  [sent] = @rita.send(Server.cover.for_candidate(candidate_id)) else return "no list"
  hours = sent.help.shortfall else return "nobody"
  entries = sent.help.helpers.map(it => {
    Text("{it.person.name} {it.slot.hour}{if it.moves_nobody { "*" } else { "" }}")
  })

  "{hours}: {entries.join(", ")}"
}

// Reads the waiting requests on all of a candidate's cards as "Cy 10, Di 10".
pub fn Company.asked_for(self, candidate_id: Str) -> Text {
  all = @rita.send(Server.cover.for_candidate(candidate_id)).flat_map(it => it.asked)
  all.map(it => Text("{it.person.name} {it.slot.hour}")).join(", ")
}

// The oldest entry comes first.
pub fn Company.history_of(self, candidate_id: Str) -> List<Text> {
  @rita.send(Server.history.for_candidate(candidate_id)).map(it => it.text).reversed()
}
