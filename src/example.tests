// The example in README.md, step by step. Here the admin's address is admin@example.com.
import test_tabs { BrowserTab, css, open_tab, role }
import server/scenarios { checkpoint, wait }
import ./account { address_of, mailed_code, sign_in_by_form }
import ./mailboxes { mail_since }
import ./main { play }
import ./screens { shown_lineup }

fn mark_next_tuesday(tab: BrowserTab, hour: Str) {
  for target in ["My hours", "Next week", "Tue, Mar 9 at {hour}"] { tab.click(target) }
}

test "the example goes from an empty start to a repaired day" with scenarios, test_tabs {
  play(() => {
    (own, inviting) = (open_tab("/"), checkpoint())
    sign_in_by_form(own, "admin", "a-password")

    own.click("People")
    for name in ["Ann", "Cy"] {
      own.click("Invite someone")
      own.type("Their name", name)
      own.type("Their email", address_of(name))
      own.click("Invite")
    }

    own.click("Subjects")
    for subject in ["Coding", "Design"] {
      own.type("New subject", subject)
      own.click("Add subject")
    }

    for (subject, name) in [("Coding", "Ann"), ("Coding", "Cy"), ("Design", "Admin")] {
      own.type("Who covers {subject}", name)
      own.click(css("[role=option]", text: name))
    }

    mark_next_tuesday(own, "11 AM")

    private = open_tab("/", browser: "private")
    for name in ["Cy", "Ann"] {
      private.visit("/reset#{mailed_code(name, inviting)}")
      private.type("Password", "a-password")
      for target in ["Set password", "Sign in with it"] { private.click(target) }
      sign_in_by_form(private, name, "a-password")
      mark_next_tuesday(private, "10 AM")
    }

    for target in ["Candidates", "New candidate"] { own.click(target) }
    own.type(role(:field, "Name"), "Zoe")
    own.type(role(:field, "Email"), address_of("Zoe"))
    own.click("Add candidate")

    for target in ["Plan a day", "Coding", "Design"] { own.click(target) }
    own.type("Date", "2027-03-09")
    own.type("Starting hour", "10 AM")
    own.click("Propose a lineup")
    expect shown_lineup(own) == "10 AM Coding Ann, 11 AM Design Admin"
    own.click("Confirm day")
    wait(30s)

    declining = checkpoint()
    for target in ["My interviews", "Decline Zoe", "I can't make that hour", "Decline interview"] {
      private.click(target)
    }

    expect mail_since(declining, waiting: 30s).all()
      == ["admin <- Needs repair: Tue, Mar 9 at 10 AM"]

    expect own.is_visible("Repair proposed") and own.texts(css(".change")) == ["New", "Unchanged"]
    own.click("Confirm repair")
    expect own.is_visible("Confirmed")
    expect shown_lineup(own) == "10 AM Coding Cy, 11 AM Design Admin"
  })
}
