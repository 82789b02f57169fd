import test_tabs { css }
import server/scenarios { kill, start }
import ./account { joined, signed_in }
import ./company { Company }
import ./main { play }
import ./people { invited }

with scenarios

test "a recruiter adds, renames, retires and restores a subject" with test_tabs {
  play(() => {
    tab = signed_in("admin").open_tab("/subjects")
    for name in ["Coding", "Design", " coding "] {
      tab.type("New subject", name)
      tab.click("Add subject")
    }

    expect tab.is_visible("There's already a subject with that name.")
    expect tab.texts(css(".subject h2")) == ["Coding", "Design"]

    tab.click("Options for Design")
    tab.click("Rename")
    tab.type("Name", "System design")
    tab.click("Save")
    tab.click("Options for Coding")
    tab.click("Retire")
    expect tab.texts(css(".subject h2")) == ["System design"]
    tab.click("Restore Coding")
    expect tab.texts(css(".subject h2")) == ["Coding", "System design"]
  })
}

test "an interviewer can't see or change the subjects" {
  play(() => {
    (ann, id) = (joined("ann"), signed_in("admin").send(Server.subjects.add("Coding")))
    expect ann.send(Server.subjects.list()) fails e and e.message == "That's only for recruiters."
    expect ann.send(Server.subjects.add("Golf")) fails e and e.kind is :forbidden
    expect ann.send(Server.subjects.set_retired(id, true)) fails e and e.kind is :forbidden
    expect ann.send(Server.subjects.set_goes_last(id, each(true, false))) fails e
      and e.kind is :forbidden
  })
}

test "a recruiter records who covers a subject, and sees when it has no backup" with test_tabs {
  play(() => {
    (admin, _, _) = (signed_in("admin"), joined("Ann"), joined("Bo"))
    _ = admin.send(Server.subjects.add("Coding"))
    tab = admin.open_tab("/subjects")
    expect tab.texts(css(".subject .status")) == ["Nobody covers it"]
    for name in ["Ann", "Bo"] {
      tab.type("Who covers Coding", name)
      tab.click(css("[role=option]", text: name))
    }

    expect tab.texts(css(".subject .status")) == ["2 interviewers"]
    tab.click(css(".chip-remove[aria-label*=Ann]"))
    expect tab.texts(css(".subject .status")) == ["No backup"]
    expect admin.send(Server.subjects.list())[0].covered_by.map(it => it.name) == ["Bo"]
  })
}

test "nobody qualifies themselves, and someone who has left covers nothing" {
  play(() => {
    (admin, (ann, ann_id)) = (signed_in("admin"), invited("ann"))
    covering = Server.subjects.set_covers(admin.send(Server.subjects.add("Coding")), ann_id, true)
    expect ann.send(covering) fails e and e.kind is :forbidden
    admin.send(covering)
    admin.send(Server.people.set_disabled(ann_id, true))
    expect admin.send(Server.subjects.list())[0].covered_by.is_empty()
    expect admin.send(covering) fails e and e.message == "That colleague no longer has an account."
  })
}

test "one subject at a time goes last, and shows it, even once it's retired" with test_tabs {
  play(() => {
    firm = Company()
    (tab, form) = (firm.rita.open_tab("/subjects"), firm.open(firm.zoe))
    titles = css(".title :is(h2, .goes-last)")
    expect tab.texts(titles) == ["Coding", "Design"]
    for target in ["Options for Coding", "Goes last"] { tab.click(target) }
    expect tab.texts(titles) == ["Coding", "Goes last", "Design"]
    tab.click("Options for Design")
    tab.click(css("[role=menuitem]", text: "Goes last"))
    expect tab.texts(titles) == ["Coding", "Design", "Goes last"]
    form.click("Plan a day")
    expect form.texts(css(".boxes label")) == ["Coding", "Design Goes last"]

    if each(true, false) {
      for target in ["Options for Design", "Retire"] { tab.click(target) }
      expect tab.texts(css("li .title")) == ["Design Goes last"]
    } else {
      tab.click("Options for Design")
    }

    tab.click("Stop going last")
    expect tab.count(css(".goes-last")) == 0
  })
}

test "going last survives renaming, retiring, a restart, and a page that's behind" {
  play(() => {
    firm = Company()
    firm.set_last(firm.coding)
    firm.set_last(firm.design)
    firm.set_last(firm.coding, goes_last: false)
    expect firm.set_last("golf") fails e and e.kind is :not_found
    _ = firm.rita.send(Server.subjects.rename(firm.design, Edit.of("Design", "Systems")))
    firm.rita.send(Server.subjects.set_retired(firm.design, true))
    kill()
    start([])
    expect firm.rita.send(Server.subjects.list()).map(it => it.goes_last) == [false, true]
  })
}
