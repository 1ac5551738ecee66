// The people on the card maker's list, and their cards.
import fnv
import unicode

// `namesakes` counts the earlier lines of their list that have the same name.
pub data Person { name: Text, namesakes: Int }

// `number` is the person's number in a folder, from 1.
pub data Card { number: Int, person: Person }

// Unicode's line breaks. A CR LF has a blank line between its halves, which is skipped.
fn is_line_break(c: Char) -> Bool { c is '\n'..='\r' | '\u{85}' | '\u{2028}' | '\u{2029}' }

fn shows_nothing(c: Char) -> Bool {
  c.is_space() or unicode.is_default_ignorable(c) or unicode.category(c).label == "Cc"
}

// Returns a person for each line that isn't blank.
pub fn from_list(list: Str) -> List<Person> {
  var people = List<Person>(), seen = Map<Text, Int>()
  for line in unicode.split_where(list.trim_prefix("\u{feff}"), is_line_break) {
    if line.chars.all(shows_nothing) { continue }
    name = unicode.trim(line)
    people.push(Person { name, namesakes: seen.get(name) else 0 })
    seen.increment(name)
  }

  people
}

// Two names look the same if this is equal. The invisible characters go first, since one can hide a
// space at the end, or part an accent from its letter.
pub fn look_of(name: Str) -> Text {
  var visible = ""
  for c in name.chars {
    if not unicode.is_default_ignorable(c) { visible.push_char(c) }
  }

  unicode.nfd(unicode.trim(visible))
}

// It goes by the name and not the number, so that a change to the list leaves other cards alone.
pub fn Person.seed(self, list_seed: Int) -> u64 { fnv.hash_64("{list_seed} {@namesakes} {@name}") }

const max_label_bytes = 100  // File systems allow 255 bytes in a name.

// Letters and numbers, and the marks that many scripts write their vowels and accents with.
fn is_part_of_word(c: Char) -> Bool { unicode.category(c).label[0] is 'L' | 'M' | 'N' }

// The number keeps it apart from every other card's, whatever the names are. `edition` counts the
// card's flakes, since each redo gives it another.
pub fn Card.file_name(self, edition: Int = 1) -> Text {
  var spaced = ""
  for c in unicode.lower(@person.name).chars {
    spaced.push_char(if is_part_of_word(c) { c } else { ' ' })
  }

  var label = @number.zero_pad(3)
  for word in spaced.first_bytes(max_label_bytes).words() { label.add("-{word}") }
  if edition == 1 { "{label}.ppm" } else { "{label}.{edition}.ppm" }
}

// Records hold a person as a pair, and a card as three fields. These keep their bytes as they were,
// so that every folder still opens.
pub Person is StandIn {
  fn stand_in(self) -> (Text, Int) { (copy @name, @namesakes) }

  fn from_stand_in(take saved: (Text, Int)) -> Person? {
    (name, namesakes) = take saved
    Person { name, namesakes }
  }
}

pub data SavedCard { number: Int, name: Text, namesakes: Int }

pub Card is StandIn {
  fn stand_in(self) -> SavedCard {
    SavedCard { number: @number, name: @person.name, namesakes: @person.namesakes }
  }

  fn from_stand_in(take saved: SavedCard) -> Card? {
    SavedCard { number, name, namesakes } = take saved
    Card { number, person: Person { name, namesakes } }
  }
}
