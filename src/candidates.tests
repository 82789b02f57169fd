import test_tabs { css, role }
import server/scenarios { TestClient }
import ./account { address_of, joined, signed_in }
import ./company { Company }
import ./history
import ./main { play }

with scenarios

pub fn details_of(name: Str) -> Details {
  address = Email.read(address_of(name)) else panic("not an address")
  Details { name, email: address, position: "Engineer", briefing: "Meet in room 4." }
}

pub fn add_candidate(recruiter: TestClient, name: Str) -> Text {
  recruiter.send(Server.candidates.add(details_of(name)))
}

// Gives a candidate the address that goes with a name.
pub fn set_address(recruiter: TestClient, candidate_id: Str, name: Str) {
  saved = recruiter.send(Server.candidates.one(candidate_id)).details
  edited = Details { ..saved, email: details_of(name).email }
  _ = recruiter.send(Server.candidates.update(candidate_id, Edit.of(saved, edited)))
}

test "a recruiter adds, edits and deletes a candidate" with test_tabs {
  play(() => {
    admin = signed_in("admin")
    _ = add_candidate(admin, "Yuri")
    tab = admin.open_tab("/candidates")
    tab.click("New candidate")
    tab.type(role(:field, "Name"), "Zoe")
    tab.type(role(:field, "Email"), "YURI@Example.com")
    tab.click("Add candidate")
    expect tab.has_text(css("dialog"), "There's already a candidate with that email address.")
    tab.type(role(:field, "Email"), "zoe@example.com")
    tab.click("Add candidate")

    tab.click("Candidate options")
    tab.click("Edit details")
    tab.type("Position", "Designer")
    tab.click("Save")
    expect tab.is_visible("Designer · zoe@example.com")
    tab.click("Candidates")
    expect tab.texts(css(".row-link")) == ["Zoe", "Yuri"]

    tab.click("Zoe")
    tab.click("Candidate options")
    tab.click("Delete candidate")
    expect tab.has_text(css("dialog"), "The app will forget who has met or declined Zoe.")
    tab.click("Delete")
    expect tab.texts(css(".row-link")) == ["Yuri"]
  })
}

test "an interviewer can't read or change a candidate" {
  play(() => {
    (admin, ann) = (signed_in("admin"), joined("Ann"))
    zoe = admin.send(Server.candidates.one(add_candidate(admin, "Zoe")))
    expect ann.send(Server.candidates.list()) fails e and e.kind is :forbidden
    expect ann.send(Server.candidates.one(zoe.id)) fails e and e.kind is :forbidden
    expect ann.send(Server.candidates.delete(Seen.of(zoe))) fails e and e.kind is :forbidden
  })
}

test "a candidate is listed with their latest day, and their history goes with them"
    with test_tabs {
  play(() => {
    firm = Company.with_short_day()
    for day in [9, 4] { firm.plan_short_day(firm.zoe, day) }
    tab = firm.rita.open_tab("/candidates")
    expect tab.has_text(css("tbody"), "Mar 9, 2027")
      and tab.texts(css("td .badge")) == ["No lineup fits"]

    expect firm.rita.send(Server.history.for_candidate(firm.zoe)).size == 4
    firm.delete(firm.zoe)
    expect firm.rita.send(Server.history.for_candidate(firm.zoe)).is_empty()
  })
}
