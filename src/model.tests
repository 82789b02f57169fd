// One date at the office, in plain lists, for scenes to compare the server with. It's written from
// SPEC.md and NOTES.md, and calls none of the server's code. Each method that changes it returns
// whether the change is allowed.
import ./assignments { Scope }

pub data Place { subject_id: Text, person_id: Text? = none }
pub type Places = List<Place>

// One person's.
pub type Hour = (Text, Int)

pub data Visit {
  candidate_id: Text,
  hour: Int,
  places: Places,
  is_confirmed: Bool = false,
  taken_off: List<Text> = [],
  requests: List<Hour> = [],
}

pub data Model {
  people: List<Text>,
  minute: Int = 9 * 60,
  free: Set<(Text, Int)> = Set(),  // by person and hour
  declined: Set<Hour> = Set(),
  covers: Set<(Text, Text)> = Set(),   // by person and subject
  recused: Set<(Text, Text)> = Set(),  // by person and candidate
  applied: Map<Text, Text> = Map(),    // whose address each candidate has, if it's a colleague's
  visits: List<Visit> = [],
  goes_last: Text? = none,
}

fn Visit.place_at(self, hour: Int) -> Place? { @places.get(hour - @hour) }

pub fn Visit.hour_of(self, person_id: Str) -> Int? {
  @hour + try @places.find_where(it => it.person_id == person_id)
}

fn Model.has_begun(self, hour: Int) -> Bool { hour * 60 <= @minute }

// The same office without one visit, in which that visit isn't in its own way.
pub fn Model.without(self, visit: Visit) -> Model {
  Model { ..self, visits: @visits.filter(it => it != visit) }
}

fn Model.is_booked(self, person_id: Str, hour: Int) -> Bool {
  @visits.any(it => it.hour_of(person_id) == hour)
}

// Whether someone interviews in one of a visit's hours that hasn't begun.
fn Model.is_booked_during(self, visit: Visit, person_id: Str) -> Bool {
  for hour in visit.hour..visit.hour + visit.places.size {
    if not @has_begun(hour) and @is_booked(person_id, hour) { return true }
  }

  false
}

// ## Lineups, for a visit that isn't among the model's

fn Model.is_available(self, visit: Visit, hour: Int, subject_id: Text, person_id: Text) -> Bool {
  if visit.place_at(hour) == (Place { subject_id, person_id }) { return true }
  not @has_begun(hour)
    and @covers.has((person_id, subject_id))
    and @free.has((person_id, hour))
    and not @is_booked(person_id, hour)
    and not @recused.has((person_id, visit.candidate_id))
    and not visit.taken_off.has(person_id)
    and not (@visits + [visit]).any(
      it => @applied.get(it.candidate_id) == person_id and it.place_at(hour) is not none
    )
    and not @visits.any(
      it => it.candidate_id == visit.candidate_id and it.hour_of(person_id) is not none
    )
}

// Tries everyone on everything in every hour.
fn Model.staffings(self, visit: Visit) -> List<Places> {
  var found: List<Places> = [[]]
  for hour in visit.hour..visit.hour + visit.places.size {
    var longer = List<Places>()
    for Place { subject_id, .. } in visit.places {
      for person_id in @people {
        if not @is_available(visit, hour, subject_id, person_id) { continue }
        for start in found {
          if start.all(it => it.subject_id != subject_id and it.person_id != person_id) {
            longer.push(copy start + [Place { subject_id, person_id }])
          }
        }
      }
    }

    found = longer
  }

  last_id = @closing_subject(visit) else return found
  found.filter(lineup => lineup.last()?.subject_id == last_id or visit.is_only_filled_by(lineup))
}

// The subject that goes last, if the visit has it and it hasn't been held.
pub fn Model.closing_subject(self, visit: Visit) -> Text? {
  index = try visit.places.find_where(it => it.subject_id == @goes_last)
  if @has_begun(visit.hour + index) { none } else { @goes_last }
}

fn Visit.is_only_filled_by(self, lineup: Places) -> Bool {
  @is_confirmed and @disturbed_by(lineup) == 0 and subjects_of(lineup) == subjects_of(@places)
}

// Every lineup that could be confirmed.
pub fn Model.lineups(self, visit: Visit) -> List<Places> {
  found = @staffings(visit)
  unmoved = found.filter(lineup => visit.is_only_filled_by(lineup))
  if unmoved.is_empty() { found } else { unmoved }
}

pub fn Visit.disturbed_by(self, lineup: Places) -> Int {
  var count = 0
  for i, place in @places {
    if place.person_id is not none and lineup[i] != place { count += 1 }
  }

  count
}

pub fn subjects_of(places: [Place]) -> List<Text> { places.map(it => it.subject_id) }

pub fn Model.has_room_for(self, visit: Visit) -> Bool {
  end = visit.hour + visit.places.size
  if @applied.get(visit.candidate_id) is some(id) and @is_booked_during(visit, id) { return false }
  not @has_begun(visit.hour) and end <= 20 and not @visits.any(it => {
    it.candidate_id == visit.candidate_id
      and it.hour < end
      and visit.hour < it.hour + it.places.size
  })
}

// Whoever's hour and subject are both still in the day stays, and the other subjects fill it up.
// If it's left part booked, the subject that goes last then trades places with the last. But a
// change that only drops interviews leaves the other hours alone.
pub fn Visit.changed(self, hour: Int, subject_ids: [Text], goes_last: Text?) -> Visit {
  if hour == @hour and subject_ids.sorted() == subjects_of(@places).sorted() { return self }
  left = List.filled_by(subject_ids.size, i => @place_at(hour + i)).filter_map(it => it)
  if subject_ids.sorted() == subjects_of(left).sorted() {
    is_confirmed = left.any(it => it.person_id is not none)
    return Visit { candidate_id: @candidate_id, hour, places: left, is_confirmed }
  }

  kept = List.filled_by(subject_ids.size, i => {
    place = try @place_at(hour + i)
    if place.person_id is not none and subject_ids.has(place.subject_id) {
      some(place)
    } else {
      none
    }
  })

  var rest = subject_ids.filter(id => not kept.any(it => it?.subject_id == id)), places = Places()
  for place in kept { places.push(place else Place { subject_id: rest.remove(0) }) }
  end = places.size - 1
  if 0 < kept.count(it => it is not none) < kept.size
      and places.find_where(it => it.subject_id == goes_last) is some(index)
      and index != end {
    places.swap(index, end)
    for moved in [index, end] { places[moved].person_id = none }
  }

  is_confirmed = places.any(it => it.person_id is not none)
  Visit { candidate_id: @candidate_id, hour, places, is_confirmed }
}

// ## Changes

pub fn Model.set_free(edit self, person_id: Text, hour: Int, is_free: Bool) -> ignorable Bool {
  if @has_begun(hour) or (not is_free and @is_booked(person_id, hour)) { return false }
  if is_free {
    _ = @free.add((person_id, hour))
    _ = @declined.swap_remove((person_id, hour))
    for edit visit in @visits { visit.requests.retain(it => it != (person_id, hour)) }
  } else {
    _ = @free.swap_remove((person_id, hour))
  }

  true
}

fn Model.decline_hour(edit self, person_id: Text, hour: Int) {
  _ = @free.swap_remove((person_id, hour))
  _ = @declined.add((person_id, hour))
}

pub fn Model.qualify(
  edit self,
  person_id: Text,
  subject_id: Text,
  can_cover: Bool,
) -> ignorable Bool {
  if can_cover {
    _ = @covers.add((person_id, subject_id))
  } else {
    _ = @covers.swap_remove((person_id, subject_id))
  }

  true
}

pub fn Model.set_last(edit self, subject_id: Text, goes_last: Bool) {
  if goes_last or @goes_last == subject_id {
    @goes_last = if goes_last { subject_id } else { none }
  }
}

// Gives a candidate a colleague's address, or else one of their own.
pub fn Model.set_address(edit self, candidate_id: Text, person_id: Text?) -> Bool {
  id = person_id else {
    _ = @applied.swap_remove(candidate_id)
    return true
  }

  if @applied.any((other, theirs) => other != candidate_id and theirs == id) { return false }
  if @visits.any(it => it.candidate_id == candidate_id and @is_booked_during(it, id)) {
    return false
  }

  @applied[candidate_id] = id
  true
}

pub fn Model.plan(edit self, visit: Visit) -> Bool {
  if not @has_room_for(visit) { return false }
  @visits.push(visit)
  true
}

pub fn Model.change(edit self, index: Int, hour: Int, subject_ids: [Text]) -> Bool {
  changed = @visits[index].changed(hour, subject_ids, @goes_last)
  if @held_count(index) > 0 or not @without(@visits[index]).has_room_for(changed) { return false }
  @visits[index] = changed
  true
}

// Whom that change would release, earliest first.
pub fn Model.released(self, index: Int, hour: Int, subject_ids: [Text]) -> List<Text> {
  changed = @visits[index].changed(hour, subject_ids, @goes_last)
  @visits[index].places.filter_map(it => it.person_id).filter(id => changed.hour_of(id) is none)
}

pub fn Model.cancel(edit self, index: Int) -> Bool {
  held = @held_count(index)
  if held == @visits[index].places.size { return false }
  @visits[index].requests.clear()
  if held == 0 { _ = @visits.remove(index) } else { @visits[index].places.truncate(held) }
  true
}

// How much of a visit has to stay on record.
fn Model.held_count(self, index: Int) -> Int {
  var count = 0
  for i, place in @visits[index].places {
    if place.person_id is not none and @has_begun(@visits[index].hour + i) { count = i + 1 }
  }

  count
}

pub fn Model.take_off(edit self, index: Int, person_id: Text) -> Bool {
  if @release(index, person_id) is none { return false }
  @visits[index].taken_off.push(person_id)
  true
}

pub fn Model.decline(edit self, index: Int, person_id: Text, scope: Scope) -> Bool {
  hour = @release(index, person_id) else return false
  match scope {
    :hour => @decline_hour(person_id, hour)
    :date => for other in 0..24 { @decline_hour(person_id, other) }
    :candidate => _ = @recused.add((person_id, @visits[index].candidate_id))
  }

  true
}

// Returns the hour that they had.
fn Model.release(edit self, index: Int, person_id: Str) -> Int? {
  hour = try @visits[index].hour_of(person_id)
  if @has_begun(hour) { return none }
  edit visit = @visits[index]
  visit.places[hour - visit.hour].person_id = none
  hour
}

// What could be confirmed for one of the model's own visits.
pub fn Model.confirmable(self, index: Int) -> List<Places> {
  visit = @visits[index]
  if visit.places.all(it => it.person_id is not none) { return [] }
  @without(visit).lineups(visit)
}

pub fn Model.confirm(edit self, index: Int, lineup: Places) -> Bool {
  if not @confirmable(index).has(lineup) { return false }
  @visits[index].places = lineup
  @visits[index].is_confirmed = true
  @visits[index].requests.clear()
  true
}

// ## Asking for cover

// Whether the visit has a gap, and none that has begun.
pub fn Model.is_open(self, index: Int) -> Bool {
  gap = @visits[index].places.find_where(it => it.person_id is none) else return false
  not @has_begun(@visits[index].hour + gap)
}

// The office without the visit, and with every hour marked that hasn't been declined.
fn Model.at_its_freest(self, visit: Visit) -> Model {
  var office = @without(visit)
  for person_id in @people {
    for hour in 7..20 {
      if not @declined.has((person_id, hour)) { _ = office.free.add((person_id, hour)) }
    }
  }

  office
}

// The shortfall, and each hour that's in a smallest set, with whether it says "Nobody moves".
pub fn Model.help(self, index: Int) -> (Int, Map<Hour, Bool>)? {
  visit = @visits[index]
  possible = @at_its_freest(visit).staffings(visit)
  shortfall = try possible.map(lineup => @hours_to_mark(visit, lineup).size).min()
  is_anyone_booked = visit.places.any(it => it.person_id is not none)
  var listed = Map<Hour, Bool>()
  for lineup in possible {
    hours = @hours_to_mark(visit, lineup)
    if hours.size > shortfall { continue }
    for hour in hours {
      edit moves_nobody = listed.get_or_insert(hour, false)
      if is_anyone_booked and visit.disturbed_by(lineup) == 0 { moves_nobody = true }
    }
  }

  (shortfall, listed)
}

fn Model.hours_to_mark(self, visit: Visit, lineup: Places) -> List<Hour> {
  var found = List<Hour>()
  for i, place in lineup {
    hour = (place.person_id else panic("it's staffed"), visit.hour + i)
    if place != visit.places[i] and not @free.has(hour) { found.push(hour) }
  }

  found
}

pub fn Model.other_interviews(self, index: Int, person_id: Str) -> Int {
  @without(@visits[index]).visits.count(it => it.hour_of(person_id) is not none)
}

// The visit's requests that aren't hidden.
pub fn Model.waiting(self, index: Int) -> List<Hour> {
  if not @is_open(index) { return [] }
  (visit, held) = (@visits[index], @held_count(index))
  freest = @at_its_freest(visit)
  visit.requests.filter(((person_id, hour)) => {
    visit.places[..held].all(it => it.person_id != person_id) and visit.places[held..].any(it => {
      freest.is_available(visit, hour, it.subject_id, person_id)
        and @could_be_at(visit, hour, it.subject_id)
    })
  })
}

// Whether the subject that goes last lets someone new take this subject in this hour.
fn Model.could_be_at(self, visit: Visit, hour: Int, subject_id: Text) -> Bool {
  last_id = @closing_subject(visit) else return true
  if visit.is_confirmed and visit.place_at(hour) == (Place { subject_id }) { return true }
  if visit.place_at(hour + 1) is none { subject_id == last_id } else { subject_id != last_id }
}

// The hours that someone is asked for, earliest first.
pub fn Model.asked_of(self, person_id: Text) -> List<Int> {
  var found = List<Int>()
  for hour in 7..20 {
    for index in 0..@visits.size {
      if @waiting(index).has((person_id, hour)) and not found.has(hour) { found.push(hour) }
    }
  }

  found
}

pub fn Model.ask(edit self, index: Int, hour: Hour) -> Bool {
  if not @is_open(index) or @help(index).map(it => it.1.has(hour)) != true { return false }
  if not @visits[index].requests.has(hour) { @visits[index].requests.push(hour) }
  true
}

pub fn Model.answer(edit self, person_id: Text, hour: Int, is_free: Bool) -> Bool {
  if not @asked_of(person_id).has(hour) { return false }
  for edit visit in @visits { visit.requests.retain(it => it != (person_id, hour)) }
  if is_free { @set_free(person_id, hour, true) } else { @decline_hour(person_id, hour) }
  true
}
