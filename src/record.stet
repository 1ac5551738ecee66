// What a folder remembers from one run to the next. Its part matching.stet recognizes people.
part matching

import bytes { Bytes }
import crc
import ./cards { Card, Person, look_of }
import ./outline { Outline }
import ./portrait { Pixels }
import ./snowfall { Order }

pub data Settings { order: Order, pixels: Pixels }

// A flake that a card was given. The order and the try are enough to grow it again, and the outline
// lets later runs judge by it without doing so.
pub data Gift { card: Card, file_name: Text, order: Order, attempt: Int, outline: Outline }
  where 1 <= attempt <= order.tries

// Whether the last gift's portrait is known to have appeared. delivery.stet says how that's used.
pub type Delivery =
  | settled       // It has, or there's no gift.
  | drafted(Int)  // It was about to, by the renaming of the draft with this number.
  | unrecorded    // The record is from a build that didn't say.

pub type Record {
  pub readonly first_run: Settings,
  pub readonly people: Set<Person>,  // in order of number
  pub readonly gifts: List<Gift>,    // oldest first
  pub readonly delivery: Delivery = :unrecorded,
}
  // Nobody's number ever changes, and nor do the first run's options.
  claim every method {
    @first_run == old @first_run
      and every person in old @people { @people.position(person) == (old @people).position(person) }
  }

Record is Bytes { is_saved = true }

pub fn Record.new(take first_run: Settings) -> Record {
  Record { first_run, people: Set(), gifts: [], delivery: :settled }
}

// Whether the record has the earlier one's flakes and first run, and everyone's number from it.
pub spec fn carries_on_from(record: Record, earlier: Record) -> Bool {
  record.gifts == earlier.gifts
    and record.first_run == earlier.first_run
    and every person in earlier.people {
      record.people.position(person) == earlier.people.position(person)
    }
}

pub fn Record.latest_gift(self, card: Card) -> Gift? {
  claim (result is none) == every gift in @gifts { gift.card != card }
  claim if result is some(gift) { gift.card == card and @gifts.has(gift) }

  @gifts.last_where(gift => gift.card == card)
}

pub fn Record.next_file_name(self, card: Card) -> Text {
  card.file_name(@gifts.count(gift => gift.card == card) + 1)
}

pub fn Record.begin_delivery(edit self, take gift: Gift, draft: Int) {
  @gifts.push(gift)
  @delivery = :drafted(draft)
}

// Keeps the last gift only if its portrait appeared.
pub fn Record.end_delivery(edit self, was_given: Bool) {
  if not was_given { _ = @gifts.pop() }
  @delivery = :settled
}

// Compares all but the delivery. The people are taken one by one, since == ignores a set's order.
pub fn Record.has_same_entries(self, other: Record) -> Bool {
  @first_run == other.first_run
    and @gifts == other.gifts
    and @people.size == other.people.size
    and every at in 0..@people.size { @people.key_at(at) == other.people.key_at(at) }
}

// It starts with a checksum, since a damaged outline would otherwise still read as one.
pub fn Record.encode(self) -> List<u8> {
  body = bytes.encode(self)
  concat([crc.crc32(0, body).be_bytes(), body])
}

// Returns none if the record is damaged.
pub fn decode(saved: [u8]) -> Record? {
  checksum = try saved.be32(0)
  if checksum != crc.crc32(0, saved[4..]) { return none }
  bytes.try_decode<Record>(saved[4..])
}
