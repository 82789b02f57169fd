// What has happened to a candidate's days.
import locale
import ../../src/history { Entry }

pub view HistoryList(entries: List<Entry>, zone: Str) {
  <ol class="history">
    for entry in entries {
      <li>
        <p>{entry.text}</p>
        if not entry.reason.is_blank() { <q>{entry.reason}</q> }
        <small class="muted">{locale.date_time(entry.at, zone: zone)}</small>
      </li>
    }
  </ol>
}
