// Where recruiters keep the list of subjects, and record who can cover each.
import editing { Draft }
import icons { Icon }
import text_search
import widgets/combobox { MultiSelect, Option }
import widgets/dialog
import widgets/menus
import ../../src/people { Person }
import ../../src/subjects { ListedSubject }
import ./badges { GoesLastBadge }
import ./layout { DialogButtons, Field, Heading }
import ./namesakes
import ./shell { Shell }

view SubjectsScreen() at "/subjects" in Shell {
  live listed = await Server.subjects.list()
  live everyone = await Server.people.list()
  live current = @listed.filter(subject => not subject.is_retired)
  live retired = @listed.filter(subject => subject.is_retired)

  <Heading title="Subjects" hint="What candidates are interviewed on, and who can cover each.">
    <form
      class="row"
      on.submit={
        _ = await Server.subjects.add(form)
        form.reset()
      }
    >
      <div><input name="name" aria-label="New subject" placeholder="New subject" required/></div>
      <button class="primary">"Add subject"</button>
    </form>
  </Heading>
  if @current.is_empty() {
    <p class="empty">"Add your first subject, such as Coding or System design."</p>
  }
  <div class="stack">
    for subject in @current { <SubjectCard subject={subject} everyone={@everyone}/> }
  </div>
  if not @retired.is_empty() {
    <section>
      <h2>"Retired"</h2>
      <ul class="list">
        for subject in @retired { <RetiredRow subject={subject}/> }
      </ul>
    </section>
  }
}

view SubjectCard(subject: ListedSubject, everyone: List<Person>) {
  var is_renaming = false

  <div class="card subject">
    <div>
      <div class="row title">
        <h2>{subject.name}</h2>
        if subject.goes_last { <GoesLastBadge/> }
      </div>
      match subject.covered_by.size {
        0 => <span class="status danger">"Nobody covers it"</span>
        1 => <span class="status warning">"No backup"</span>
        else => <span class="status success">"{subject.covered_by.size} interviewers"</span>
      }
    </div>
    <CoverPicker subject={subject} everyone={everyone}/>
    <menus.Menu class="ghost icon" aria-label="Options for {subject.name}">
      view label() { <Icon name={icons.ellipsis}/> }
      <menus.MenuItem on.click={@is_renaming = true}>"Rename"</menus.MenuItem>
      <menus.MenuItem on.click={Server.subjects.set_goes_last(subject.id, not subject.goes_last)}>
        if subject.goes_last { "Stop going last" } else { "Goes last" }
      </menus.MenuItem>
      <menus.MenuItem on.click={Server.subjects.set_retired(subject.id, true)}>
        "Retire"
      </menus.MenuItem>
    </menus.Menu>
    if @is_renaming {
      <RenameDialog subject={subject} on.close={@is_renaming = false}/>
    }
  </div>
}

// Each chip is saved by itself, so two recruiters can work on one subject at once.
view CoverPicker(subject: ListedSubject, everyone: List<Person>) {
  var search = ""
  live addresses = namesakes.among(everyone)
  live chosen = subject.covered_by.map(person => option_for(person.id, person.name, @addresses))
  live options = everyone
    .filter(person => not person.is_disabled)
    .map(person => option_for(person.id, person.name, @addresses))
    .filter(option => text_search.contains(option.label, @search))

  fn save(wanted: List<Option>) {
    for added in wanted.filter(option => not @chosen.has(option)) {
      Server.subjects.set_covers(subject.id, added.value, true)
    }

    for removed in @chosen.filter(option => not wanted.has(option)) {
      Server.subjects.set_covers(subject.id, removed.value, false)
    }
  }

  <MultiSelect
    aria-label="Who covers {subject.name}"
    placeholder="Add a colleague"
    chosen={@chosen}
    options={@options}
    on.search={@search = value}
    on.change={save(value)}
  />
}

fn option_for(id: Text, name: Text, addresses: namesakes.Addresses) -> Option {
  address = addresses.get(id) else return Option { value: id, label: name }
  Option { value: id, label: "{name} ({address})" }
}

view RenameDialog(subject: ListedSubject, on.close) {
  var draft = Draft.of(subject.name)

  <dialog.Dialog aria-label="Rename subject" on.close={on.close()}>
    <form
      edits={edit @draft}
      key={subject.id}
      on.submit={
        await Server.subjects.rename(subject.id, form)
        on.close()
      }
    >
      <h2>"Rename subject"</h2>
      <Field label="Name" value={edit @draft} required/>
      <DialogButtons accept="Save" on.close={on.close()}/>
    </form>
  </dialog.Dialog>
}

view RetiredRow(subject: ListedSubject) {
  <li>
    <div>
      <span class="row title">
        {subject.name}
        if subject.goes_last { <GoesLastBadge/> }
      </span>
      <small>"It stays on the days that already have it."</small>
    </div>
    if subject.goes_last {
      <button on.click={await Server.subjects.set_goes_last(subject.id, false)}>
        "Stop going last"
      </button>
    }
    <button
      aria-label="Restore {subject.name}"
      on.click={await Server.subjects.set_retired(subject.id, false)}
    >
      "Restore"
    </button>
  </li>
}
