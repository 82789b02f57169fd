import test_tabs { css }
import server/scenarios
import ./company { Company }
import ./main { play }

test "a recruiter reads what has happened, and why someone declined" with scenarios, test_tabs {
  play(() => {
    firm = Company.with_short_day()
    ann = firm.ann.client.open_tab("/")
    ann.click("Decline Zoe")
    ann.click("I can't make that hour")
    ann.type("Note for the recruiters (optional)", "Dentist")
    ann.click("Decline interview")
    firm.confirm(firm.latest(firm.zoe))
    firm.cancel(firm.zoe)

    expect firm.open(firm.zoe).texts(css(".history :is(p, q)")) == [
      "Rita canceled the interviews from Tue, Mar 2 at 10 AM.",
      "Rita confirmed a repair for Tue, Mar 2 at 10 AM.",
      "Ann declined Coding on Tue, Mar 2 at 10 AM.",
      "Dentist",
      "Rita confirmed the lineup for Tue, Mar 2 at 10 AM.",
      "Rita planned a day for Tue, Mar 2 at 10 AM.",
    ]
  })
}
