// The small labels that several screens show.
import avatar { Avatar }
import ../../share/plans { Stage }

table stage_look(stage: Stage) -> (Str, Literal) {
  :to_confirm => ("Ready to confirm", "primary")
  :no_lineup  => ("No lineup fits", "danger")
  :to_repair  => ("Repair proposed", "warning")
  :no_repair  => ("No repair fits", "danger")
  :confirmed  => ("Confirmed", "success")
  :missed     => ("Missed", "danger")
  :finished   => ("Finished", "")
}

pub fn stage_label(stage: Stage) -> Text { stage_look(stage).0 }

pub view StageBadge(stage: Stage) {
  <span class="badge {stage_look(stage).1}">{stage_label(stage)}</span>
}

pub view SubjectBadge(name: Str, hue: Int) {
  <span class="badge subject-badge hue-{hue}">{name}</span>
}

pub view GoesLastBadge() {
  <span class="badge primary goes-last">"Goes last"</span>
}

pub view PersonName(name: Str, address: Text? = none) {
  <span class="person">
    <Avatar name={name} aria-hidden="true"/>
    <span class="two-lines">
      <span class="name">{name}</span>
      if address is some(shown) { <small class="address muted">{shown}</small> }
    </span>
  </span>
}
