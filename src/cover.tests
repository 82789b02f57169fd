import calls { Edit }
import tasks
import test_tabs { css }
import server/scenarios { kill, start, wait }
import ./account { address_of, signed_in }
import ./company { Cast, Member }
import ./main { play }
import ./people { id_of }
import ./screens { shown_help }
import ./subjects

with scenarios

test "those who move nobody come first, and then the least busy, and the earliest" {
  play(() => {
    cast = Cast.without_ann()
    (firm, admin) = (cast.firm, signed_in("admin"))
    admin.send(Server.people.invite("Tia", address_of("Tia"), :interviewer))
    admin.send(Server.subjects.set_covers(firm.coding, id_of(admin, "Tia"), true))
    expect firm.help_for(firm.zoe) == "1: Cy 10*, Di 10*, Cy 11, Di 11"

    firm.cy.set_free([10], day: 3)
    firm.confirm(firm.latest(cast.plan_yuri(day: 3)))
    expect firm.help_for(firm.zoe) == "1: Di 10*, Cy 10*, Di 11, Cy 11"

    firm.take_off(firm.zoe, firm.bo)
    expect firm.help_for(firm.zoe) == "nobody"
  })
}

test "a declined hour isn't counted on for any candidate, until that very hour is marked" {
  play(() => {
    cast = Cast.without_ann()
    (firm, yuri) = (cast.firm, cast.plan_yuri())
    kill()
    start([])
    firm.ann.set_free([10, 11], is_free: false)
    expect firm.help_for(yuri) == "1: Cy 10, Di 10"
    for is_free in [true, false] { firm.ann.set_free([11], is_free: is_free) }
    expect firm.help_for(yuri) == "1: Cy 10, Di 10"
    expect firm.help_for(firm.zoe) == "1: Cy 10*, Di 10*, Ann 11, Cy 11, Di 11"
  })
}

test "the card shows five, and then the rest, with addresses beside shared names" with test_tabs {
  play(() => {
    cast = Cast.without_ann()
    (firm, ed) = (cast.firm, Member("Ed"))
    tab = firm.open(firm.zoe)
    expect tab.is_visible("This day is 1 free hour short. Any one of these would do.")
    expect shown_help(tab) == "10 AM Cy Nobody moves 10 AM Di Nobody moves 11 AM Cy 11 AM Di"
    expect tab.count(css(".help > button")) == 0

    firm.qualify(ed, firm.design)
    firm.bo.decline(:date)
    wait(3s)
    expect tab.has_text(css(".help p"), "This day is 2 free hours short.")
    expect shown_help(tab) == "10 AM Cy 10 AM Di 10 AM Ed 11 AM Cy 11 AM Di"
    tab.click("Show all 6")
    expect shown_help(tab) == "10 AM Cy 10 AM Di 10 AM Ed 11 AM Cy 11 AM Di 11 AM Ed"

    ed.set_free([10])
    _ = cast.di.client.send(Server.account.rename(Edit.of("Di", "ann")))
    wait(3s)
    expect shown_help(tab) == "11 AM ann di@example.com 11 AM Cy"

    firm.qualify(ed, firm.design, can_cover: false)
    wait(3s)
    expect tab.is_visible("Nobody can help at this time.") and shown_help(tab) == ""
  })
}

test "on a phone, every count of interviews is under its name, however short" with test_tabs {
  play(() => {
    firm = Cast.without_ann().firm
    firm.qualify(Member("Maximiliana"), firm.coding)
    tab = firm.open(firm.zoe)
    tab.resize(each(360, 430), 800)
    (names, counts) =
      (tab.bounding_boxes(css(".help .person")), tab.bounding_boxes(css(".help .about > small")))
    expect names.size == 5 and counts.size == 5
    for i, name in names {
      expect counts[i].x == name.x and counts[i].y >= name.y + name.height
    }
  })
}

// ## Asking

test "the card and Schedule show who is waiting, even once there's a proposal" with test_tabs {
  play(() => {
    cast = Cast.without_ann()
    firm = cast.firm
    (tab, schedule) = (firm.open(firm.zoe), cast.sam.open_tab("/schedule"))
    waiting = css(".asked :is(time, .name)")
    for target in ["Ask Cy for 11 AM", "Ask Di for 10 AM"] { tab.click(target) }
    expect tab.is_disabled("Asked Di for 10 AM") and not tab.is_disabled("Ask Di for 11 AM")
    expect tab.texts(waiting) == ["10 AM", "Di", "11 AM", "Cy"]
    expect tab.is_visible("Rita asked Di to interview on Tue, Mar 2 at 10 AM.")

    firm.ann.set_free([10])
    wait(3s)
    expect tab.is_visible("Repair proposed") and not tab.is_visible("Who could help")
    expect tab.texts(waiting) == ["10 AM", "Di", "11 AM", "Cy"]
    expect schedule.is_visible("2 requests waiting")

    tab.click("Confirm repair")
    wait(3s)
    expect tab.count(waiting) == 0 and not schedule.screen().contains("waiting")
  })
}

test "two recruiters who ask at once make one request, and only for what's on the list" {
  play(() => {
    cast = Cast.without_ann()
    (firm, earlier) = (cast.firm, cast.firm.history_of(cast.firm.zoe))
    _ = tasks.map_index(
      2,
      i => firm.run_by(if i == 0 { firm.rita } else { cast.sam }).ask(firm.zoe, firm.cy, 10),
    )
    expect firm.ask(firm.zoe, firm.ann, 10) fails e
      and e.message == "Ann is no longer on the list for Tue, Mar 2 at 10 AM."
    expect firm.ask(firm.zoe, firm.cy, 12) fails e and e.kind is :invalid
    expect firm.asked_for(firm.zoe) == "Cy 10"
    expect firm.history_of(firm.zoe).size == earlier.size + 1
  })
}

test "a request outlasts a decline or a replacement, but not other subjects or a deletion" {
  play(() => {
    cast = Cast.without_ann()
    (firm, yuri) = (cast.firm, cast.plan_yuri())
    for id in [firm.zoe, yuri] { firm.ask(id, firm.cy, 10) }
    if each(true, false) { firm.bo.decline(:hour) } else { firm.take_off(firm.zoe, firm.bo) }

    expect firm.asked_for(firm.zoe) == "Cy 10"
    firm.change(firm.zoe, [firm.coding])
    expect firm.asked_for(firm.zoe) == ""
    firm.ask(firm.zoe, firm.cy, 10)
    firm.delete(firm.zoe)
    expect firm.asked_for(yuri) == "Cy 10"
  })
}
