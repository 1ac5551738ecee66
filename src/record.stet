// What a folder remembers from one run to the next.
import bytes { Bytes }
import crc
import ./cards { Card, Person, look_of }
import ./outline { Outline }
import ./portrait { Pixels }
import ./snowfall { Order }

pub data Settings { order: Order, pixels: Pixels }

// A flake that a card was given. The order and the try are enough to grow it again, and the outline
// lets later runs judge by it without doing so.
pub data Gift { card: Card, file_name: Text, order: Order, attempt: Int, outline: Outline }
  where 1 <= attempt <= order.tries

// Whether the last gift's portrait is known to have appeared. delivery.stet says how that's used.
pub type Delivery =
  | settled       // It has, or there's no gift.
  | drafted(Int)  // It was about to, by the renaming of the draft with this number.
  | unrecorded    // The record is from a build that didn't say.

pub type Record {
  pub readonly first_run: Settings,
  pub readonly people: Set<Person>,  // in order of number
  pub readonly gifts: List<Gift>,    // oldest first
  pub readonly delivery: Delivery = :unrecorded,
}
  // Nobody's number ever changes, and nor do the first run's options.
  claim every method {
    @first_run == old @first_run
      and every person in old @people { @people.position(person) == (old @people).position(person) }
  }

Record is Bytes { is_saved = true }

pub fn Record.new(take first_run: Settings) -> Record {
  Record { first_run, people: Set(), gifts: [], delivery: :settled }
}

// Whether the record has the earlier one's flakes and first run, and everyone's number from it.
pub spec fn carries_on_from(record: Record, earlier: Record) -> Bool {
  record.gifts == earlier.gifts
    and record.first_run == earlier.first_run
    and every person in earlier.people {
      record.people.position(person) == earlier.people.position(person)
    }
}

// Whether `card` has a name that looks like the listed one, and the record's number for that name.
pub spec fn is_enrolled(record: Record, listed: Person, card: Card) -> Bool {
  look_of(card.person.name) == look_of(listed.name)
    and record.people.position(card.person) is some(place)
    and card.number == place + 1
}

spec fn are_different_people(list: [Person]) -> Bool {
  every i, a in list {
    every j, b in list { i == j or a != b }
  }
}

// Whether each person is filed once, under the look of their name, and none is on the list.
spec fn is_filed(absent: Map<Text, List<Person>>, list: [Person]) -> Bool {
  every look, alike in absent {
    every i, person in alike {
      look_of(person.name) == look
        and not list.has(person)
        and every j, other in alike { i == j or other != person }
    }
  }
}

// The people whom no line names exactly, by how their names look. The lowest numbers come last.
fn Record.absent_from(self, list: [Person]) -> Map<Text, List<Person>> {
  claim is_filed(result, list)

  listed = Set.of(list)
  var absent = Map<Text, List<Person>>()
  people = @people.keys()
  for at, person in reverse people {
    invariant is_filed(absent, list)
    invariant every _, alike in absent {
      every other in alike { people[at..].has(other) }
    }

    if not listed.has(person) { absent.get_or_insert(look_of(person.name), []).push(person) }
  }

  absent
}

// Returns the list's cards with this folder's numbers and spellings. A line that names nobody
// exactly goes to an absent person whose name looks the same, or else gets the next number.
pub fn Record.enroll(edit self, list: [Person]) -> List<Card> {
  claim result.size == list.size and @gifts == old @gifts
  claim every at, card in result { is_enrolled(self, list[at], card) }

  // Someone who is named exactly is never taken for anyone else.
  claim every at, card in result {
    if (old @people).has(list[at]) { card.person == list[at] }
  }

  // No two lines share a card.
  claim if are_different_people(list) {
    every i, a in result {
      every j, b in result { i == j or a.number != b.number }
    }
  }

  var absent = @absent_from(list), numbered = List<Card>()
  for at, listed in list {
    invariant numbered.size == at and @gifts == old @gifts
    invariant is_filed(absent, list)
    invariant every _, alike in absent {
      every other in alike {
        every done in numbered { done.person != other }
      }
    }

    invariant every i, done in numbered { done.person == list[i] or not list.has(done.person) }

    invariant if are_different_people(list) {
      every i, a in numbered {
        every j, b in numbered { i == j or a.person != b.person }
      }
    }

    invariant every i, done in numbered { is_enrolled(self, list[i], done) }
    invariant every person in old @people { @people.has(person) }
    invariant every i, done in numbered {
      if (old @people).has(list[i]) { done.person == list[i] }
    }

    var person = copy listed
    if not @people.has(person) and edit absent.get(look_of(listed.name)) is some(alike) {
      person = alike.pop() else person
    }

    place = @people.position(person) else @people.size
    @people.add(person)
    numbered.push(Card { number: place + 1, person })
  }

  numbered
}

pub fn Record.latest_gift(self, card: Card) -> Gift? {
  claim (result is none) == every gift in @gifts { gift.card != card }
  claim if result is some(gift) { gift.card == card and @gifts.has(gift) }

  @gifts.last_where(gift => gift.card == card)
}

pub fn Record.next_file_name(self, card: Card) -> Text {
  card.file_name(@gifts.count(gift => gift.card == card) + 1)
}

pub fn Record.begin_delivery(edit self, take gift: Gift, draft: Int) {
  @gifts.push(gift)
  @delivery = :drafted(draft)
}

// Keeps the last gift only if its portrait appeared.
pub fn Record.end_delivery(edit self, was_given: Bool) {
  if not was_given { _ = @gifts.pop() }
  @delivery = :settled
}

// Compares all but the delivery. It goes by `keys`, since == would ignore the people's order.
pub fn Record.has_same_entries(self, other: Record) -> Bool {
  @first_run == other.first_run and @people.keys() == other.people.keys() and @gifts == other.gifts
}

// It starts with a checksum, since a damaged outline would otherwise still read as one.
pub fn Record.encode(self) -> List<u8> {
  body = bytes.encode(self)
  concat([crc.crc32(0, body).be_bytes(), body])
}

// Returns none if the record is damaged.
pub fn decode(saved: [u8]) -> Record? {
  checksum = try saved.be32(0)
  if checksum != crc.crc32(0, saved[4..]) { return none }
  bytes.try_decode<Record>(saved[4..])
}
