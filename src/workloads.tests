import test_tabs { css }
import server/scenarios { wait }
import ./company { Company }
import ./main { play }

test "the table of people counts the hours that are left in the next two weeks"
    with scenarios, test_tabs {
  play(() => {
    firm = Company.with_short_day()
    firm.qualify(firm.ann, firm.design)
    for day in [1, 15, 16] { firm.ann.set_free([10, 11], day: day) }
    wait(1h)

    // She has 11 AM today and tomorrow, and both hours on the 15th.
    tab = firm.rita.open_tab("/people")
    anns_row = css("tr:has([aria-label*='ann@']) .figure")
    expect tab.texts(anns_row) == ["interviewer", "Coding, Design", "4", "1"]
  })
}
