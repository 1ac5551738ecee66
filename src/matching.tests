import unicode

fn Record.numbers_for(edit self, list: Str) -> List<Int> {
  @enroll(cards.from_list(list)).map(card => card.number)
}

// Spellings with the same `look` are those that a reader can't tell apart.
table Spelling | text: Str                    | look: Int {
  composed     | "Zoë"                        | 1
  combining    | "Zoe\u{308}"                 | 1
  split        | "Zoe\u{34f}\u{308}"          | 1
  marked       | "\u{feff}Zoë"                | 1
  padded       | "\u{200e} Zoë\u{a0}\u{200b}" | 1
  bare         | "Zoe"                        | 2
  hyphenated   | "Z\u{ad}oe"                  | 2
  lower        | "zoë"                        | 3
  spaced       | "Z oë"                       | 4
  wide         | "\u{ff3a}oë"                 | 5
}

// The rules for matching, written plainly. Returns each line's number.
fn plain_numbers(edit people: List<(Spelling, Int)>, lines: [Spelling]) -> List<Int> {
  listed = List.filled_by(lines.size, at => (lines[at], lines[..at].count(x => x == lines[at])))
  earlier = people.size
  var places = listed.map(person => people.find(person))
  for at, person in listed {
    for place in 0..earlier {
      if places[at] is none and not places.has(place) and people[place].0.look == person.0.look {
        places[at] = place
      }
    }

    if places[at] is none {
      places[at] = people.size
      people.push(person)
    }
  }

  places.map(place => (place else panic("every line has been placed")) + 1)
}

// A blank first line keeps a byte order mark from being dropped.
fn list_of(lines: [Spelling]) -> List<Person> {
  cards.from_list(lines.map(line => "\n{line.text}").join(""))
}

test "people keep their numbers wherever they stand, and newcomers get the next ones" {
  var record = new_record()
  expect record.numbers_for("Ann\nBo\nAnn") == [1, 2, 3]
  expect record.numbers_for("Cy\nAnn\nann") == [4, 1, 5]
  expect record.numbers_for("Ann\nAnn\nAnn\nBo\nCy") == [1, 3, 6, 2, 4]
}

test "people are recognized as the plain rules say, and spelled as the record has them" (
  lists: List<List<Spelling>>,
) {
  var record = new_record(), people = List<(Spelling, Int)>()
  for lines in lists {
    found = record.enroll(list_of(lines))
    expect found.map(card => card.number) == plain_numbers(edit people, lines)
    for card in found {
      (spelling, namesakes) = people[card.number - 1]
      expect card.person == Person { name: spelling.text, namesakes }
    }
  }
}

test "no two lines share a card, and repeating a list changes nothing" (
  lists: List<List<Spelling>>,
) {
  var record = new_record()
  for lines in lists {
    found = record.enroll(list_of(lines))
    expect Set.of(found.map(card => card.number)).size == lines.size
    saved = record.encode()
    expect record.enroll(list_of(lines)) == found and record.encode() == saved
  }
}

test "no invisible character makes a newcomer of someone" {
  var record = new_record()
  _ = record.numbers_for("Zoë")
  ranges = unicode.property_ranges("Default_Ignorable_Code_Point") else panic("Unicode has this")
  for range in ranges.chunks(2) {
    for code in range[0]..=range[1] {
      c = Char.of(u32(code)) else panic("it's listed")
      expect record.numbers_for("\n{c} Z{c}oe{c}\u{308} {c}") == [1]
    }
  }
}
