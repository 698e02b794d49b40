// Tells a coordinator who is who, since two people may have one name. A coworker may not ask.
import ../../src/people { Person }

// Finds people by their ids. All of those on a screen share one request.
pub helper directory() {
  live everyone = Server.people.list()

  // This is none until the answer has come.
  pub fn find(person_id: Str) -> Person? {
    (@everyone else []).first_where(person => person.id == person_id)
  }

  // Their name and address, or just `name` until that's known.
  pub fn in_full(person_id: Str, name: Str) -> Text {
    find(person_id).map(person => name_and_email(person)) else name
  }

  // The same, but only if someone else has that name.
  pub fn in_brief(person_id: Str, name: Str) -> Text {
    is_shared = (@everyone else []).count(person => person.name == name) > 1
    if is_shared and find(person_id)?.name == name { in_full(person_id, name) } else { name }
  }
}

pub fn name_and_email(person: Person) -> Text { "{person.name} ({person.email})" }

// `lead` sets a second address apart from the one above it.
pub view EmailOf(person_id: Str, lead: Str = "") {
  live people = directory()

  if @people.find(person_id) is some(person) {
    <small class="email muted">"{lead}{person.email}"</small>
  }
}
