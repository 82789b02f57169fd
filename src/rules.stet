// The rules that every change to the saved data has to follow, whichever mutation makes it. Each
// `proved require` has `stet prove` show that no mutation can break its rule.
import server/saved_state { Tx }
import ./roles { Role }
import ./state { State }

pub fn check_who_changed(before: State, after: State, edit tx: Tx) {
  // A new table won't compile until it's listed here.
  State { names, subjects, qualifications, free_hours, time_zone } = after
  is_recruiter = tx.role >= Role.recruiter.rank()

  only_own_name = names.all_changes(before.names, (id, _, _) => id == tx.user_id)
  tx.guard_rule("only recruiters set someone else's name", is_recruiter or only_own_name)

  is_untouched = subjects.all_changes(before.subjects, (_, _, _) => false)
    and qualifications.all_changes(before.qualifications, (_, _, _) => false)
  kept_records = tx.keeps_rule("only recruiters change their records", is_recruiter or is_untouched)
  proved require kept_records

  only_own_hours = free_hours.all_changes(before.free_hours, (key, _, _) => key.0 == tx.user_id)
  kept_hours = tx.keeps_rule("only you can change your free hours", only_own_hours)
  proved require kept_hours

  may_set_zone = time_zone == before.time_zone or tx.role >= Role.admin.rank()
  kept_zone = tx.keeps_rule("only an admin sets the time zone", may_set_zone)
  proved require kept_zone
}
