// The recruiters' list of every candidate.
import fields
import icons { Icon }
import locale
import time
import extra/data_table
import ../../src/candidates { Listed }
import ./badges { stage_label, StageBadge }
import ./candidate_forms { NewCandidateDialog }
import ./layout { Heading }
import ./shell { Shell }

pub data Line { id: Text, name: Text, position: Text, email: Text, date: time.Date?, status: Text }

pub Line is fields.Fields

fn Line.new(listed: Listed) -> Line {
  details = listed.profile.details
  Line {
    id: listed.profile.id,
    name: details.name,
    position: details.position,
    email: "{details.email}",
    date: listed.latest?.date,
    status: listed.latest.map(day => stage_label(day.stage)) else "Not planned",
  }
}

view CandidatesScreen() at "/candidates" in Shell {
  live listed = await Server.candidates.list()
  live lines = @listed.map(it => Line(it))
  live columns = [
    data_table.column("name", "Name"),
    data_table.column("position", "Position"),
    data_table.column("email", "Email"),
    data_table.column("date", "Latest day"),
    data_table.column("status", "Status", filter: true),
  ]
  live table = data_table.table(@lines, line => line.id, @columns)

  <Heading title="Candidates" hint="Everyone you're interviewing, newest first.">
    <NewCandidateButton/>
  </Heading>
  <data_table.DataTable table={@table} label="Candidates" empty="There are no candidates yet.">
    view cell(line, field) {
      match field {
        "name" => <a class="row-link" href="/candidates/{line.id}">{line.name}</a>
        "date" => "{line.date.map(date => locale.date(date)) else "—"}"
        "status" => {
          if @listed.first_where(it => it.profile.id == line.id)?.latest is some(day) {
            <StageBadge stage={day.stage}/>
          } else {
            <span class="muted">{line.status}</span>
          }
        }
        else => "{@table.cell_text(line, field)}"
      }
    }
  </data_table.DataTable>
}

pub view NewCandidateButton() {
  var is_adding = false

  <button class="primary" on.click={@is_adding = true}>
    <Icon name={icons.plus}/>"New candidate"
  </button>
  if @is_adding { <NewCandidateDialog on.close={@is_adding = false}/> }
}
