import test_tabs { css }
import server/scenarios
import ./candidates { add_candidate }
import ./company { Company, march }
import ./main { play }

with scenarios

test "a recruiter picks one of the starting hours that work" with test_tabs {
  play(() => {
    firm = Company()
    firm.cy.set_free([13, 15, 19], day: 5)
    firm.bo.set_free([14, 19], day: 5)
    tab = firm.open(firm.zoe)
    for target in ["Plan a day", "Coding", "Design"] { tab.click(target) }
    expect tab.texts(css(".openings :is(dt, button)"))
      == ["Tue, Mar 2", "10 AM", "Fri, Mar 5", "1 PM", "2 PM"]
    tab.click("Fri, Mar 5 at 2 PM")
    expect tab.count(css(".openings button")) == 3
    tab.click("Propose a lineup")
    expect tab.is_visible("Fri, Mar 5 · 2 PM – 4 PM") and tab.is_visible("Ready to confirm")
  })
}

test "a day's bookings are in the way of other days, but not of itself" {
  play(() => {
    firm = Company.with_short_day()
    (day_id, yuri) = (firm.latest(firm.zoe).agenda.id, add_candidate(firm.rita, "Yuri"))
    expect firm.suggested(firm.zoe, [firm.coding], day_id) == [march(2, 10), march(2, 11)]
    expect firm.suggested(yuri, [firm.coding]) == [march(2, 11)]

    // Zoe is busy at 10, and has her interview with Ann.
    firm.cy.set_free([10, 15])
    firm.ann.set_free([16])
    expect firm.suggested(firm.zoe, [firm.coding]) == [march(2, 15)]
  })
}
