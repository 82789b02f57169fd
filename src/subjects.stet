// The subjects that candidates are interviewed on.
import calls { Edit }
import unicode
import server/backend { Tx, User }
import ./access
import ./state { State, Subject }

pub type SubjectName = state.SubjectName

pub data ListedSubject { key id: Text, name: SubjectName, is_retired: Bool }

export query list(user: User, db: State) -> List<ListedSubject> {
  _ = access.recruiter(user)
  db.subjects.all().to_list().map(((id, subject)) => ListedSubject {
    id,
    name: subject.name,
    is_retired: subject.is_retired,
  })
}

export mutation add(user: User, edit db: State, edit tx: Tx, name: SubjectName) -> Text {
  _ = access.recruiter(user)
  id = tx.new_id()
  check_name_is_unused(db, id, name)
  db.subjects.insert(id, Subject { name })
  id
}

export mutation rename(
  user: User,
  edit db: State,
  id: Text,
  name: Edit<SubjectName>,
) -> SubjectName {
  _ = access.recruiter(user)
  var subject = find(db, id)
  subject.name = name.over(subject.name)
  check_name_is_unused(db, id, subject.name)
  db.subjects.put(id, subject)
  subject.name
}

export mutation set_retired(user: User, edit db: State, id: Text, is_retired: Bool) {
  _ = access.recruiter(user)
  db.subjects.put(id, Subject { ..find(db, id), is_retired })
}

pub fn find(db: State, id: Str) -> Subject {
  db.subjects.get(id) else fail calls.not_found("There's no such subject.")
}

fn check_name_is_unused(db: State, id: Str, name: Str) {
  for row in db.subjects.all() {
    if row.key() != id and unicode.name_key(row.value().name) == unicode.name_key(name) {
      fail calls.invalid("There's already a subject with that name.")
    }
  }
}
