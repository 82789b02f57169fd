import test_tabs { css }
import server/scenarios
import ./account { joined, signed_in }
import ./main { play }

with scenarios

test "a recruiter adds, renames, retires and restores a subject" with test_tabs {
  play(() => {
    tab = signed_in("admin").open_tab("/subjects")
    for name in ["Coding", "Design", " coding "] {
      tab.type("New subject", name)
      tab.click("Add subject")
    }

    expect tab.is_visible("There's already a subject with that name.")
    expect tab.texts(css(".subject h2")) == ["Coding", "Design"]

    tab.click("Options for Design")
    tab.click("Rename")
    tab.type("Name", "System design")
    tab.click("Save")
    tab.click("Options for Coding")
    tab.click("Retire")
    expect tab.texts(css(".subject h2")) == ["System design"]
    tab.click("Restore Coding")
    expect tab.texts(css(".subject h2")) == ["Coding", "System design"]
  })
}

test "an interviewer can't see or change the subjects" {
  play(() => {
    (ann, id) = (joined("ann"), signed_in("admin").send(Server.subjects.add("Coding")))
    expect ann.send(Server.subjects.list()) fails e and e.message == "That's only for recruiters."
    expect ann.send(Server.subjects.add("Golf")) fails e and e.kind is :forbidden
    expect ann.send(Server.subjects.set_retired(id, true)) fails e and e.kind is :forbidden
  })
}
