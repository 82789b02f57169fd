// The subjects that candidates are interviewed on, and which colleagues can cover each.
import calls { Edit }
import unicode
import server/backend { Tx, User }
import ../share/plans { Colleague }
import ./access
import ./account
import ./state { State, Subject }

pub type SubjectName = state.SubjectName

pub data ListedSubject {
  key id: Text,
  name: SubjectName,
  is_retired: Bool,
  goes_last: Bool,
  covered_by: List<Colleague>,
}

export query list(user: User, db: State) -> List<ListedSubject> {
  _ = access.recruiter(user)
  db.subjects.all().to_list().map(((id, subject)) => ListedSubject {
    id,
    name: subject.name,
    is_retired: subject.is_retired,
    goes_last: db.last_subject_id == id,
    covered_by: qualified(db, id).map(person_id => account.colleague(db, person_id)),
  })
}

export mutation add(user: User, edit db: State, edit tx: Tx, name: SubjectName) -> Text {
  _ = access.recruiter(user)
  id = tx.new_id()
  check_name_is_unused(db, id, name)
  db.subjects.insert(id, Subject { name, hue: db.subjects.size() % 6 + 1 })
  id
}

export mutation rename(
  user: User,
  edit db: State,
  id: Text,
  name: Edit<SubjectName>,
) -> SubjectName {
  _ = access.recruiter(user)
  var subject = find(db, id)
  subject.name = name.over(subject.name)
  check_name_is_unused(db, id, subject.name)
  db.subjects.put(id, subject)
  subject.name
}

export mutation set_retired(user: User, edit db: State, id: Text, is_retired: Bool) {
  _ = access.recruiter(user)
  db.subjects.put(id, Subject { ..find(db, id), is_retired })
}

export mutation set_goes_last(user: User, edit db: State, id: Text, goes_last: Bool) {
  claim identical(db, State { ..old db, last_subject_id: db.last_subject_id })

  _ = access.recruiter(user)
  _ = find(db, id)
  if goes_last {
    db.last_subject_id = id
  } else if db.last_subject_id == id {  // A page that's behind mustn't take it off another.
    db.last_subject_id = none
  }
}

export mutation set_covers(
  user: User,
  edit db: State,
  edit tx: Tx,
  id: Text,
  person_id: Text,
  can_cover: Bool,
) {
  _ = access.recruiter(user)
  _ = find(db, id)
  if not can_cover { return db.qualifications.remove((id, person_id)) }
  if tx.members.get(person_id)?.disabled != false {
    fail calls.invalid("That colleague no longer has an account.")
  }

  db.qualifications.put((id, person_id), tx.now)
}

// The ids of the people who can cover a subject.
pub fn qualified(db: State, id: Str) -> List<Text> {
  claim every person_id: Text {
    result.has(person_id) == (db.qualifications.row((id, person_id)) is not none)
  }

  db.qualifications.all().under(id).keys().map(((_, person_id)) => person_id)
}

pub fn remove_from_all(edit db: State, person_id: Str) {
  for id in db.subjects.all().keys() { db.qualifications.remove((id, person_id)) }
}

// The subject that a saved row refers to.
pub fn saved(db: State, id: Str) -> Subject {
  db.subjects.get(id) else panic("a subject is never removed")
}

pub fn find(db: State, id: Str) -> Subject {
  db.subjects.get(id) else fail calls.not_found("There's no such subject.")
}

fn check_name_is_unused(db: State, id: Str, name: Str) {
  for row in db.subjects.all() {
    if row.key() != id and unicode.name_key(row.value().name) == unicode.name_key(name) {
      fail calls.invalid("There's already a subject with that name.")
    }
  }
}
