// The form that chooses a day's subjects, date and starting hour.
import calls
import time
import widgets/dialog
import ../../share/slots { hour_label, office_hours, Slot }
import ../../src/days { SubjectIds }
import ../../src/subjects { ListedSubject }
import ./badges { GoesLastBadge }
import ./layout { DialogButtons, Field }
import ./namesakes { Addresses }
import ./opening_picker { Openings }
import ./release_note { cannot_be_saved, ReleaseNote }

// `named` has the ids of those whom the form says that saving would release.
pub data Wanted { start: Slot, subject_ids: List<Text> = [], named: List<Text> = [] }

pub view DayDialog(
  title: Str,
  candidate_id: Text,
  day_id: Text? = none,
  is_confirmed: Bool = false,
  addresses: Addresses = Map(),
  initial: Wanted,
  accept: Str,
  on.save: Wanted,
  on.close,
) {
  var chosen = initial.subject_ids
  var date: time.Date? = initial.start.date
  var hour = initial.start.hour
  var named: List<Text> = []

  // This follows a date that's typed, but not one that's picked, so that the list holds still.
  var around = initial.start.date
  live start = @date.map(day => Slot { date: day, hour: @hour })
  live listed = Server.subjects.list()

  <dialog.Dialog aria-label={title} class="day-dialog" on.close={on.close()}>
    <form
      on.submit={
        if @chosen.is_empty() { fail calls.invalid("Choose one to four subjects.") }
        await on.save(Wanted {
          start: @start else fail calls.invalid("Choose a date."),
          subject_ids: @chosen,
          named: @named,
        })
        on.close()
      }
    >
      <h2>{title}</h2>
      if @listed is some(listed) {
        offered = listed.filter(
          it => not it.is_retired or initial.subject_ids.has(it.id) or @chosen.has(it.id)
        )
        <SubjectBoxes offered={offered} chosen={edit @chosen}/>
      }
      <div class="when">
        <Field
          label="Date"
          type="date"
          value={edit @date}
          required
          on.input={@around = @date else @around}
        />
        <label>
          "Starting hour"
          <select value={edit @hour}>
            for slot in office_hours(initial.start.date) key slot.hour {
              <option value={slot.hour}>{hour_label(slot.hour)}</option>
            }
          </select>
        </label>
      </div>
      <div class="suggestions">
        <h3>"Starting hours that work"</h3>
        if SubjectIds.of(@chosen) is some(subject_ids) {
          <Openings
            candidate_id={candidate_id}
            day_id={day_id}
            around={@around}
            subject_ids={subject_ids}
            picked={@start}
            on.pick={
              @date = value.date
              @hour = value.hour
            }
          />
        } else {
          <p class="muted">"Choose the subjects to see when there are people for all of them."</p>
        }
      </div>
      if is_confirmed and day_id is some(id) {
        <p class="releases" role="status">
          if @start is some(start) and SubjectIds.of(@chosen) is some(subject_ids) {
            <ReleaseNote
              day_id={id}
              start={start}
              subject_ids={subject_ids}
              addresses={addresses}
              named={edit @named}
            />
          } else {
            {cannot_be_saved}
          }
        </p>
      }
      <DialogButtons accept={accept} on.close={on.close()}/>
    </form>
  </dialog.Dialog>
}

view SubjectBoxes(offered: List<ListedSubject>, edit chosen: List<Text>) {
  <fieldset>
    <legend>"Subjects (up to four)"</legend>
    if offered.is_empty() {
      <p>"There are none yet. " <a href="/subjects">"Add some subjects"</a> " first."</p>
    }
    <div class="boxes">
      for subject in offered {
        <label>
          <input
            type="checkbox"
            checked={@chosen.has(subject.id)}
            disabled={@chosen.size >= 4 and not @chosen.has(subject.id)}
            on.change={
              if checked {
                @chosen.push(subject.id)
              } else {
                @chosen.retain(id => id != subject.id)
              }
            }
          />
          <span>
            {subject.name}
            if subject.goes_last { " " <GoesLastBadge/> }
          </span>
        </label>
      }
    </div>
  </fieldset>
}
