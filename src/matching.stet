// Decides which of the record's people each line of the list is.
part of record

// Returns the list's cards with this folder's numbers and spellings. A line that names nobody
// exactly goes to an absent person whose name looks the same, or else gets the next number.
pub fn Record.enroll(edit self, list: [Person]) -> List<Card> {
  claim result.size == list.size and @gifts == old @gifts
  claim every at, card in result { is_enrolled(self, list[at], card) }

  // Someone who is named exactly is never taken for anyone else.
  claim every at, card in result {
    if (old @people).has(list[at]) { card.person == list[at] }
  }

  // No two lines share a card.
  claim if are_different_people(list) {
    every i, a in result {
      every j, b in result { i == j or a.number != b.number }
    }
  }

  var absent = @absent_from(list), numbered = List<Card>()
  for at, listed in list {
    invariant numbered.size == at and @gifts == old @gifts
    invariant is_filed(absent, list)
    invariant every _, alike in absent {
      every other in alike {
        every done in numbered { done.person != other }
      }
    }

    invariant every i, done in numbered { done.person == list[i] or not list.has(done.person) }

    invariant if are_different_people(list) {
      every i, a in numbered {
        every j, b in numbered { i == j or a.person != b.person }
      }
    }

    invariant every i, done in numbered { is_enrolled(self, list[i], done) }
    invariant every person in old @people { @people.has(person) }
    invariant every i, done in numbered {
      if (old @people).has(list[i]) { done.person == list[i] }
    }

    var person = copy listed
    if not @people.has(person) and edit absent.get(look_of(listed.name)) is some(alike) {
      person = alike.pop() else person
    }

    place = @people.position(person) else @people.size
    @people.add(person)
    numbered.push(Card { number: place + 1, person })
  }

  numbered
}

// The people whom no line names exactly, by how their names look. The lowest numbers come last.
fn Record.absent_from(self, list: [Person]) -> Map<Text, List<Person>> {
  claim is_filed(result, list)

  listed = Set.of(list)
  var absent = Map<Text, List<Person>>()
  people = @people.keys()
  for at, person in reverse people {
    invariant is_filed(absent, list)
    invariant every _, alike in absent {
      every other in alike { people[at..].has(other) }
    }

    if not listed.has(person) { absent.get_or_insert(look_of(person.name), []).push(person) }
  }

  absent
}

// The rest of this file defines the terms of those claims.

// Whether `card` has a name that looks like the listed one, and the record's number for that name.
pub spec fn is_enrolled(record: Record, listed: Person, card: Card) -> Bool {
  look_of(card.person.name) == look_of(listed.name)
    and record.people.position(card.person) is some(place)
    and card.number == place + 1
}

spec fn are_different_people(list: [Person]) -> Bool {
  every i, a in list {
    every j, b in list { i == j or a != b }
  }
}

// Whether each person is filed once, under the look of their name, and none is on the list.
spec fn is_filed(absent: Map<Text, List<Person>>, list: [Person]) -> Bool {
  every look, alike in absent {
    every i, person in alike {
      look_of(person.name) == look
        and not list.has(person)
        and every j, other in alike { i == j or other != person }
    }
  }
}
