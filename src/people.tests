import calls { Edit }
import test_tabs { css }
import unicode
import server/scenarios { TestClient, anonymous, checkpoint, wait }
import ./account { address_of, mailed_code, signed_in }
import ./candidates { add_candidate }
import ./company { Company }
import ./main { play }
import ./people
import ./reset
import ./roles { Role }

// Returns someone whom the admin has invited, and their account's id.
pub fn invited(name: Str, role: Role = :interviewer) -> (TestClient, Text) {
  (admin, since) = (signed_in("admin"), checkpoint())
  admin.send(Server.people.invite(name, address_of(name), role))
  anonymous().send(Server.reset.set_password(mailed_code(name, since), "a-password"))
  (signed_in(name), id_of(admin, name))
}

pub fn id_of(staff: TestClient, name: Str) -> Text {
  everyone = staff.send(Server.people.list())
  copy (everyone.first_where(it => it.email == address_of(name)) else panic("not listed")).id
}

test "an admin invites someone as a recruiter, demotes them, and disables them"
    with scenarios, test_tabs {
  play(() => {
    (office, since) = (signed_in("admin").open_tab("/account"), checkpoint())
    office.click("People")
    office.click("Invite someone")
    office.type("Their name", "ann")
    office.type("Their email", "ann@example.com")
    office.type("Their role", "recruiter")
    office.click("Invite")
    anonymous().send(Server.reset.set_password(mailed_code("ann", since), "a-password"))

    ann = signed_in("ann")
    expect ann.send(Server.people.list()).size == 2
    office.click("Options for ann@example.com")
    office.click("Make interviewer")
    expect ann.send(Server.people.list()) fails e and e.kind is :forbidden
    office.click("Options for ann@example.com")
    office.click("Disable account")
    office.click("Disable")
    expect ann.send(Server.people.list()) fails e and e.kind is :signed_out
  })
}

test "a recruiter can't give a role, or change their equals or an admin" with scenarios {
  play(() => {
    ((ann, _), _) = (invited("ann", :recruiter), invited("bo", :recruiter))
    inviting = Server.people.invite("cy", "cy@example.com", :recruiter)
    expect ann.send(inviting) fails e and e.kind is :forbidden
    for person in ann.send(Server.people.list()) {
      expect ann.send(Server.people.set_disabled(person.id, true)) fails e and e.kind is :forbidden
    }
  })
}

test "an admin can disable another, even the first, but not themselves" with scenarios {
  play(() => {
    ((ann, ann_id), first) = (invited("ann", :admin), signed_in("admin"))
    ann.send(Server.people.set_disabled(id_of(ann, "admin"), true))
    expect first.send(Server.people.list()) fails e and e.kind is :signed_out
    expect ann.send(Server.people.set_disabled(ann_id, true)) fails e and e.kind is :forbidden
  })
}

// ## Colleagues with one name

test "two Anns are told apart by their addresses, which aren't copied" with scenarios, test_tabs {
  play(() => {
    firm = Company.with_short_day()
    _ = firm.cy.client.send(Server.account.rename(Edit.of("Cy", "Ann")))
    firm.cy.set_free([11])
    expect firm.rita.open_tab("/subjects").texts(css(".chip"))
      == ["Ann (ann@example.com) ×", "Ann (cy@example.com) ×", "Bo ×"]

    yuri = add_candidate(firm.rita, "Yuri")
    firm.plan(yuri, [firm.coding], hour: 11)
    tab = firm.open(yuri)
    expect tab.texts(css(".interviewer-picker :is(.name, .address)")) == ["Ann", "cy@example.com"]
    tab.click("Interviewer for Coding")
    expect tab.texts(css("[role=option] .address")) == ["cy@example.com", "ann@example.com"]
    tab.click(css("[role=option] .address", text: "ann@example.com"))
    expect tab.texts(css(".interviewer-picker .address")) == ["ann@example.com"]

    tab.click("Confirm day")
    expect tab.texts(css(".seat .address")) == ["ann@example.com"]
    expect firm.ann.upcoming().size == 2
    tab.click("Copy agenda")
    expect tab.copied() == "Tue, Mar 2 · 11 AM – 12 PM\n11 AM: Coding with Ann"
  })
}

test "whatever people call themselves, each picker has an address beside just the shared names"
    with scenarios, test_tabs {
  set_time_limit(3m)
  play(() => {
    firm = Company()
    members = [copy firm.ann, copy firm.bo, copy firm.cy]
    firm.qualify(firm.bo, firm.coding)
    firm.cy.set_free([10])
    firm.plan(firm.zoe, [firm.coding])
    _ = firm.rita.send(Server.subjects.add("Values"))
    (day, subjects) = (firm.open(firm.zoe), firm.rita.open_tab("/subjects"))

    names = [each("Ann", "Émile"), each("Bo", "ANN", "émile"), each("Cy", "bo", "Ann", "Rita")]
    for i, member in members {
      _ = member.client.send(Server.account.rename(Edit.of(member.name, names[i])))
    }

    wait(3s)
    day.click("Interviewer for Coding")
    subjects.click("Who covers Values")
    lists = [
      day.texts(css("[role=option]")),
      subjects.texts(css("[role=option]")),
      subjects.texts(css(".chip")),
    ]

    for i, member in members {
      is_shared = names[i] == "Rita"
        or names.count(name => unicode.lower(name) == unicode.lower(names[i])) > 1
      for shown in lists {
        with_address = shown.filter(text => text.contains(address_of(member.name)))
        expect with_address.is_empty() != is_shared
        expect with_address.all(text => text.contains(names[i]))
      }
    }
  })
}
