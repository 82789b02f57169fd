// The recruiters' list of every candidate.
import fields
import icons { Icon }
import extra/data_table
import ../../src/candidates
import ./candidate_forms { NewCandidateDialog }
import ./layout { Heading }
import ./shell { Shell }

pub data Line { id: Text, name: Text, position: Text, email: Text }

pub Line is fields.Fields

view CandidatesScreen() at "/candidates" in Shell {
  live listed = await Server.candidates.list()
  live lines = @listed.map(it => Line {
    id: it.id,
    name: it.details.name,
    position: it.details.position,
    email: "{it.details.email}",
  })

  live columns = [
    data_table.column("name", "Name"),
    data_table.column("position", "Position"),
    data_table.column("email", "Email"),
  ]
  live table = data_table.table(@lines, line => line.id, @columns)

  <Heading title="Candidates" hint="Everyone you're interviewing, newest first.">
    <NewCandidateButton/>
  </Heading>
  <data_table.DataTable table={@table} label="Candidates" empty="There are no candidates yet.">
    view cell(line, field) {
      match field {
        "name" => <a class="row-link" href="/candidates/{line.id}">{line.name}</a>
        else => "{@table.cell_text(line, field)}"
      }
    }
  </data_table.DataTable>
}

pub view NewCandidateButton() {
  var is_adding = false

  <button class="primary" on.click={@is_adding = true}>
    <Icon name={icons.plus}/>"New candidate"
  </button>
  if @is_adding { <NewCandidateDialog on.close={@is_adding = false}/> }
}
