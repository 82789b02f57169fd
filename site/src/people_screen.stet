// The recruiters' list of colleagues, with what each covers and how much time they have.
import fields
import icons { Icon }
import extra/data_table
import ../../src/account
import ../../src/people { Person }
import ../../src/workloads { Workload }
import ./layout { Heading }
import ./people_forms { InviteDialog, PersonMenu }
import ./shell { Shell }

pub data Line {
  id: Text,
  name: Text,
  email: Text,
  role: Text,
  subjects: Text,
  free_hours: Int,
  interviews: Int,
}

pub Line is fields.Fields

fn Line.new(person: Person, workload: Workload?) -> Line {
  standing = if person.is_disabled {
    ", disabled"
  } else if person.is_invited {
    ", invited"
  } else {
    ""
  }

  Line {
    id: person.id,
    name: person.name,
    email: person.email,
    role: "{person.role.name}{standing}",
    subjects: workload?.subjects.join(", ") else "",
    free_hours: workload?.free_hours else 0,
    interviews: workload?.interviews else 0,
  }
}

view PeopleScreen() at "/people" in Shell {
  live everyone = await Server.people.list()
  live loads = await Server.workloads.list()
  live me = await Server.account.me()
  var is_inviting = false

  live lines =
    @everyone.map(person => Line(person, @loads.first_where(it => it.person_id == person.id)))
  live columns = [
    data_table.column("name", "Name", also_shows: ["email"]),
    data_table.column("role", "Role", filter: true),
    data_table.column("subjects", "Covers"),
    data_table.column("free_hours", "Free hours", numeric: true),
    data_table.column("interviews", "Interviews", numeric: true),
    data_table.actions_column("Options"),
  ]

  live table = data_table.table(@lines, line => line.id, @columns, default_sort: "name")

  <Heading
    title="People"
    hint="Your colleagues, with their free hours and interviews in the next two weeks."
  >
    <button class="primary" on.click={@is_inviting = true}>
      <Icon name={icons.user_plus}/>"Invite someone"
    </button>
  </Heading>
  <data_table.DataTable table={@table} label="People">
    view cell(line, field) {
      match field {
        "name" => <div class="two-lines">{line.name}<small class="muted">{line.email}</small></div>
        "actions" => {
          if @everyone.first_where(it => it.id == line.id) is some(person) and person.may_change {
            <PersonMenu person={person} is_admin={@me.is_admin}/>
          }
        }
        else => <span class="figure">{@table.cell_text(line, field)}</span>
      }
    }
  </data_table.DataTable>
  if @is_inviting {
    <InviteDialog is_admin={@me.is_admin} on.close={@is_inviting = false}/>
  }
}
