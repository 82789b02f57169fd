import test_tabs { css }
import server/scenarios { wait }
import ./account { joined, signed_in }
import ./candidates { add_candidate }
import ./company { Company }
import ./main { play }

with scenarios, test_tabs

test "each kind of person starts on their own screen" {
  play(() => {
    expect signed_in("admin").open_tab("/").is_visible("1. Invite your colleagues")
    tab = joined("Ann").open_tab("/")
    expect tab.address() == "/interviews"
    expect tab.texts(css("nav a")) == ["My interviews", "My hours"]
    tab.visit("/schedule")
    expect tab.is_visible("That's only for recruiters.")
  })
}

test "the schedule has what needs attention first, and the candidates' table has each one's status" {
  play(() => {
    firm = Company.with_short_day()
    firm.confirm(firm.plan_short_day(add_candidate(firm.rita, "Yuri")))
    firm.cy.set_free([10])
    firm.ann.decline(:hour)
    for member in [firm.ann, firm.bo] { member.set_free([10, 11], day: 4) }
    for (name, day) in [("Xia", 4), ("Wes", 4), ("Vi", 1)] {
      firm.plan_short_day(add_candidate(firm.rita, name), day)
    }

    _ = add_candidate(firm.rita, "Uma")

    tab = firm.rita.open_tab("/")
    expect tab.texts(css(".stats dd")) == ["2", "1", "1", "1"]
    expect tab.texts(css(".about > *")).chunks(3).map(parts => parts.join(" | ")) == [
      "Vi | Today at 10 AM | No lineup fits",
      "Zoe | Tomorrow at 10 AM | Repair proposed",
      "Xia | Thu, Mar 4 at 10 AM | Ready to confirm",
      "Wes | Thu, Mar 4 at 10 AM | Ready to confirm",
      "Yuri | Tomorrow at 10 AM | Confirmed",
    ]
    expect tab.texts(css(".strip:has(.gap) li > *"))
      == ["10 AM", "Coding", "Not booked", "11 AM", "Design", "Bo"]
    tab.close()

    wait(48h)
    later = firm.rita.open_tab("/")
    expect later.texts(css(".about strong")) == ["Xia", "Wes"]
    later.click("Candidates")
    expect later.texts(css(".row-link")) == ["Uma", "Vi", "Wes", "Xia", "Yuri", "Zoe"]
    expect later.texts(css("td .badge"))
      == ["Missed", "Ready to confirm", "Ready to confirm", "Finished", "Missed"]
  })
}
