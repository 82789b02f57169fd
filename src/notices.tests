import calls { Seen }
import server/scenarios { Checkpoint, checkpoint, kill, last_as_reply, set_peer, start, wait }
import ./account { address_of, signed_in }
import ./candidates
import ./company { Company }
import ./days
import ./hours { march }
import ./main { play }
import ./people { id_of }

with scenarios

// The first line of the latest mail to each of Rita, Ann, Bo and Cy.
fn mail_since(since: Checkpoint) -> List<Text> {
  wait(30s)
  ["Rita", "Ann", "Bo", "Cy"].map(name => {
    sent = since.outgoing_calls("MAIL {address_of(name)}")
    if sent.is_empty() { Text() } else { Text(last_as_reply(sent).body.lines()[0]) }
  })
}

test "everyone whom a change affects is mailed, and nobody else" {
  play(() => {
    firm = Company()
    confirming = checkpoint()
    firm.confirm(firm.add_day(firm.zoe))
    kill()
    start([])
    expect mail_since(confirming) == [
      "",
      "New interview: Coding on Tue, Mar 2 at 10 AM",
      "New interview: Design on Tue, Mar 2 at 11 AM",
      "",
    ]

    declining = checkpoint()
    firm.ann.decline(:hour)
    expect mail_since(declining) == ["Needs repair: Tue, Mar 2 at 10 AM", "", "", ""]

    repairing = checkpoint()
    firm.confirm(firm.latest(firm.zoe))
    expect mail_since(repairing) == [
      "",
      "New interview: Coding on Tue, Mar 2 at 11 AM",
      "Changed: Design on Tue, Mar 2 at 10 AM, instead of Design on Tue, Mar 2 at 11 AM",
      "",
    ]
  })
}

test "an interviewer is told, however a recruiter releases them" {
  play(() => {
    firm = Company.with_confirmed_day()
    wait(30s)
    (seen, since) = (Seen.of(firm.latest(firm.zoe).agenda), checkpoint())
    ways = [
      Server.days.cancel(seen),
      Server.days.take_off(seen, firm.ann.id),
      Server.days.change(seen, march(3, 10), [firm.coding]),
      Server.candidates.delete(Seen.of(firm.rita.send(Server.candidates.one(firm.zoe)))),
    ]

    firm.rita.send(ways[each(0..4)])
    expect mail_since(since)[1] == "Canceled: Coding on Tue, Mar 2 at 10 AM"
  })
}

test "someone who no longer recruits isn't told about the days that they planned" {
  play(() => {
    (firm, admin) = (Company.with_confirmed_day(), signed_in("admin"))
    admin.send(Server.people.set_role(id_of(admin, "Rita"), :interviewer))
    since = checkpoint()
    firm.ann.decline(:hour)
    expect mail_since(since)[0] == ""
  })
}

test "a mail that an outage held up doesn't bring back an interview that has been canceled" {
  play(() => {
    (firm, since) = (Company(), checkpoint())
    set_peer("smtp", :down)
    firm.confirm(firm.add_day(firm.zoe))
    wait(20m)
    set_peer("smtp", :ok)
    firm.rita.send(Server.days.cancel(Seen.of(firm.latest(firm.zoe).agenda)))
    wait(30m)
    expect mail_since(since)[1] == "Canceled: Coding on Tue, Mar 2 at 10 AM"
  })
}
