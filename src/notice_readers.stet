// Who is to be mailed a notice.
import server/members { Member }
import ./access
import ./notices { News, Notice }
import ./state { database }

// That's either its addressee alone, or the recruiters who stand in for her and haven't had it yet.
pub fn readers(notice: Notice) -> List<Member> {
  if is_for_a_recruiter(notice.news) {
    everyone = database.members().list().items
    return responsible_for_day(everyone, notice.addressee_id, notice.known_to, notice.refused)
  }

  member = database.members().get(notice.addressee_id) else return []
  if member.disabled or notice.refused.has(member.id) { [] } else { [member] }
}

pub fn is_for_a_recruiter(news: News) -> Bool {
  match news {
    :gap(_) | :answer(_) | :old_gap(_) => true
    :booking(_, _) | :question(_) | :old_booking(_) => false
  }
}

// Who gets a day's "Needs repair", its "Missed", and the answers to its requests.
fn responsible_for_day(
  everyone: [Member],
  recruiter_id: Str,
  known_to: [Text],
  refused: [Text],
) -> List<Member> {
  claim every picked in result {
    picked.role >= 1
      and not picked.disabled
      and not picked.invited
      and not known_to.has(picked.id)
      and not refused.has(picked.id)
  }

  spec is_stranded = refused.has(recruiter_id)
    or not (any it in everyone { it.id == recruiter_id and access.can_repair(it) })
  claim every it in everyone {
    if access.can_repair(it) and not known_to.has(it.id) and not refused.has(it.id) {
      result.has(it) == (it.id == recruiter_id or is_stranded)
    }
  }

  able = everyone.filter(member => access.can_repair(member) and not refused.has(member.id))
  own = able.filter(member => member.id == recruiter_id)
  responsible = if own.is_empty() { able } else { own }
  responsible.filter(member => not known_to.has(member.id))
}
