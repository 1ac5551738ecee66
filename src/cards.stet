// The card maker's list.
import fnv
import unicode

// `number` is the card's place in the list, from 1, until a folder's record gives it its own.
// `namesakes` counts the earlier cards that have the same name.
pub data Card { number: Int, name: Text, namesakes: Int }

// Unicode's line breaks. A CR LF has a blank line between its halves, which is skipped.
fn is_line_break(c: Char) -> Bool { c is '\n'..='\r' | '\u{85}' | '\u{2028}' | '\u{2029}' }

fn shows_nothing(c: Char) -> Bool {
  c.is_space() or unicode.is_default_ignorable(c) or unicode.category(c).label == "Cc"
}

// Returns a card for each line that isn't blank.
pub fn from_list(list: Str) -> List<Card> {
  var cards = List<Card>(), seen = Map<Text, Int>()
  for line in unicode.split_where(list.trim_prefix("\u{feff}"), is_line_break) {
    if line.chars.all(shows_nothing) { continue }
    name = unicode.trim(line)
    cards.push(Card { number: cards.size + 1, name, namesakes: seen.get(name) else 0 })
    seen.increment(name)
  }

  cards
}

// Two names look the same if this is equal. The invisible characters go first, since one can hide a
// space at the end, or part an accent from its letter.
pub fn look_of(name: Str) -> Text {
  var visible = ""
  for c in name.chars {
    if not unicode.is_default_ignorable(c) { visible.push_char(c) }
  }

  unicode.nfd(unicode.trim(visible))
}

// It goes by the name and not the number, so that a change to the list leaves other cards alone.
pub fn Card.seed(self, list_seed: Int) -> u64 { fnv.hash_64("{list_seed} {@namesakes} {@name}") }

const max_label_bytes = 100  // File systems allow 255 bytes in a name.

// Letters and numbers, and the marks that many scripts write their vowels and accents with.
fn is_part_of_word(c: Char) -> Bool { unicode.category(c).label[0] is 'L' | 'M' | 'N' }

// The number keeps it apart from every other card's, whatever the names are. `edition` counts the
// card's flakes, since each redo gives it another.
pub fn Card.file_name(self, edition: Int = 1) -> Text {
  var spaced = ""
  for c in unicode.lower(@name).chars {
    spaced.push_char(if is_part_of_word(c) { c } else { ' ' })
  }

  var label = @number.zero_pad(3)
  for word in spaced.first_bytes(max_label_bytes).words() { label.add("-{word}") }
  if edition == 1 { "{label}.ppm" } else { "{label}.{edition}.ppm" }
}
