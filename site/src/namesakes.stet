// Telling apart colleagues who have the same name.
import ../../src/people { Person }

// The email address of each of them, by their id.
pub type Addresses = Map<Text, Text>

pub fn among(everyone: [Person]) -> Addresses {
  Map.of(everyone.filter(person => person.is_name_shared), person => (person.id, person.email))
}
