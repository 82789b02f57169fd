import calls { Edit, Seen }
import test_tabs { BrowserTab, css }
import server/scenarios { kill, start, TestClient, wait }
import ./account { address_of, signed_in }
import ./candidates { add_candidate }
import ./company { Company, Member }
import ./days
import ./hours { march }
import ./main { play }
import ./people { id_of, invited }
import ./subjects

with scenarios

// Zoe's day is confirmed. Sam recruits too, and Di, like Cy, covers Coding and has no free hours.
pub data Cast { firm: Company, sam: TestClient, di: Member }

pub fn Cast.new() -> Cast {
  (firm, di) = (Company.with_confirmed_day(), Member("Di"))
  firm.qualify(di, firm.coding)
  Cast { firm, sam: invited("Sam", :recruiter).0, di }
}

// Ann has then declined the whole date.
pub fn Cast.without_ann() -> Cast {
  cast = Cast()
  cast.firm.ann.decline(:date)
  cast
}

// Sam plans Coding alone for Yuri, whose id is returned.
pub fn Cast.plan_yuri(self, day: Int = 2) -> Text {
  yuri = add_candidate(@sam, "Yuri")
  _ = @sam.send(Server.days.add(yuri, march(day, 10), [@firm.coding]))
  yuri
}

// Reads who could help with a candidate's day as "1: Cy 10*, Cy 11". A star is "Nobody moves".
pub fn help_for(firm: Company, candidate_id: Str) -> Text {
  [sent] = firm.rita.send(Server.cover.for_candidate(candidate_id)) else return "no list"
  hours = sent.help.shortfall else return "nobody"
  entries = sent.help.helpers.map(it => {
    Text("{it.person.name} {it.slot.hour}{if it.moves_nobody { "*" } else { "" }}")
  })

  "{hours}: {entries.join(", ")}"
}

pub fn shown_help(tab: BrowserTab) -> Text {
  tab.texts(css(".help :is(time, .name, .address, .badge)")).join(" ")
}

test "those who move nobody come first, and then the least busy, and the earliest" {
  play(() => {
    cast = Cast.without_ann()
    (firm, admin) = (cast.firm, signed_in("admin"))
    admin.send(Server.people.invite("Tia", address_of("Tia"), :interviewer))
    admin.send(Server.subjects.set_covers(firm.coding, id_of(admin, "Tia"), true))
    expect help_for(firm, firm.zoe) == "1: Cy 10*, Di 10*, Cy 11, Di 11"

    firm.cy.set_free([10], day: 3)
    firm.confirm(firm.latest(cast.plan_yuri(day: 3)))
    expect help_for(firm, firm.zoe) == "1: Di 10*, Cy 10*, Di 11, Cy 11"

    firm.rita.send(Server.days.take_off(Seen.of(firm.latest(firm.zoe).agenda), firm.bo.id))
    expect help_for(firm, firm.zoe) == "nobody"
  })
}

test "a declined hour isn't counted on for any candidate, until that very hour is marked" {
  play(() => {
    cast = Cast.without_ann()
    (firm, yuri) = (cast.firm, cast.plan_yuri())
    kill()
    start([])
    firm.ann.set_free([10, 11], is_free: false)
    expect help_for(firm, yuri) == "1: Cy 10, Di 10"
    for is_free in [true, false] { firm.ann.set_free([11], is_free: is_free) }
    expect help_for(firm, yuri) == "1: Cy 10, Di 10"
    expect help_for(firm, firm.zoe) == "1: Cy 10*, Di 10*, Ann 11, Cy 11, Di 11"
  })
}

test "the card shows five, and then the rest, with addresses beside shared names" with test_tabs {
  play(() => {
    cast = Cast.without_ann()
    (firm, ed) = (cast.firm, Member("Ed"))
    tab = firm.open(firm.zoe)
    expect tab.is_visible("This day is 1 free hour short. Any one of these would do.")
    expect shown_help(tab) == "10 AM Cy Nobody moves 10 AM Di Nobody moves 11 AM Cy 11 AM Di"
    expect tab.count(css(".help > button")) == 0

    firm.qualify(ed, firm.design)
    firm.bo.decline(:date)
    wait(3s)
    expect tab.has_text(css(".help p"), "This day is 2 free hours short.")
    expect shown_help(tab) == "10 AM Cy 10 AM Di 10 AM Ed 11 AM Cy 11 AM Di"
    tab.click("Show all 6")
    expect shown_help(tab) == "10 AM Cy 10 AM Di 10 AM Ed 11 AM Cy 11 AM Di 11 AM Ed"

    ed.set_free([10])
    _ = cast.di.client.send(Server.account.rename(Edit.of("Di", "ann")))
    wait(3s)
    expect shown_help(tab) == "11 AM ann di@example.com 11 AM Cy"

    firm.qualify(ed, firm.design, can_cover: false)
    wait(3s)
    expect tab.is_visible("Nobody can help at this time.") and shown_help(tab) == ""
  })
}
