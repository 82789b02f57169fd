// Says whom a change to a confirmed day would release.
import ../../share/plans { Colleague }
import ../../share/slots { Slot }
import ../../src/days { SubjectIds }
import ./namesakes { Addresses }

pub const cannot_be_saved = "This can't be saved, so nobody is released."

// Keeps `named` to the ids of the people that it shows, since saving can release nobody else.
pub view ReleaseNote(
  day_id: Text,
  start: Slot,
  subject_ids: SubjectIds,
  addresses: Addresses,
  edit named: List<Text>,
) {
  live released = Server.days.releases(day_id, start, subject_ids)

  task report {
    restart on @released

    @named = (@released else []).map(person => person.id)
  }

  if @released is some(people) {
    <span class.warning={not people.is_empty()}>
      "If you save, {who_is(people, addresses)} released."
    </span>
  } else if @released.failure?.kind == some(:invalid) {
    {cannot_be_saved}
  }
}

// As in "Ann, Bo and Mo are".
fn who_is(people: [Colleague], addresses: Addresses) -> Text {
  var names = people.map(person => match addresses.get(person.id) {
    some(address) => Text("{person.name} ({address})")
    none => person.name
  })

  last = names.pop() else return "nobody is"
  if names.is_empty() { "{last} is" } else { "{names.join(", ")} and {last} are" }
}
