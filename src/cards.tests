// Numbers the list's people in order, as a first run does.
pub fn first_cards(list: Str) -> List<Card> {
  people = from_list(list)
  List.filled_by(people.size, at => Card { number: at + 1, person: people[at] })
}

fn file_names(list: Str) -> List<Text> { first_cards(list).map(card => card.file_name()) }

test "blank lines, spaces and a byte-order mark are dropped" {
  expect from_list("\u{feff}Ann\r\n\n  Bo Li \n \nAnn") == [
    Person { name: "Ann", namesakes: 0 },
    Person { name: "Bo Li", namesakes: 0 },
    Person { name: "Ann", namesakes: 1 },
  ]
}

// Every line ending that Unicode has.
table LineEnd | text: Str {
  unix        | "\n"
  windows     | "\r\n"
  classic_mac | "\r"
  soft_return | "\u{b}"
  new_page    | "\u{c}"
  next_line   | "\u{85}"
  line        | "\u{2028}"
  paragraph   | "\u{2029}"
}

table Name | text: Str {
  plain    | "Ann"
  spaced   | "Mr.\u{a0}& Mrs. O'Day"
  tabbed   | "Li,\tBo"
  accented | "Åsa"
  persian  | "علی\u{200c}رضا"
  symbol   | "❄\u{fe0f}"
}

test "everyone gets one card, in order, however their lines end" (lines: List<(Name, LineEnd)>) {
  people = from_list(lines.map(((name, end)) => "{name.text}{end.text}").join(""))
  expect people.size == lines.size
  for at, person in people { expect person.name == lines[at].0.text }
}

// The characters that show nothing, by Unicode's own lists.
fn unseen_chars() -> List<Char> {
  var unseen = List<Char>()
  for found in [
    unicode.property_ranges("White_Space"),
    unicode.property_ranges("Default_Ignorable_Code_Point"),
    unicode.category_ranges("Cc"),
  ] {
    ranges = found else panic("Unicode has this list")
    for range in ranges.chunks(2) {
      for code in range[0]..=range[1] { unseen.push(Char.of(u32(code)) else panic("it's listed")) }
    }
  }

  unseen
}

test "a line that shows nothing makes no difference to the cards" {
  for c in unseen_chars() {
    expect from_list("Ann\n{c} {c}\nBo\n{c}") == from_list("Ann\nBo")
  }
}

test "a file is named after its card" {
  expect file_names("Mr. & Mrs. O'Day\nZoë\n雪子\n../../etc\n???")
    == ["001-mr-mrs-o-day.ppm", "002-zoë.ppm", "003-雪子.ppm", "004-etc.ppm", "005.ppm"]
  expect file_names("अनिल") == ["001-अनिल.ppm"]
  expect file_names("雪".repeat(500))[0].size < 255
}

test "a redone card's file has a name that no other card's can have" {
  expect first_cards("Bo\n???").map(card => card.file_name(2)) == ["001-bo.2.ppm", "002.2.ppm"]
  expect file_names("Bo.2") == ["001-bo-2.ppm"]
}

test "every card has a file and a seed of its own" (names: List<Text>, seed: Int) {
  cards = first_cards((names + names).join("\n"))
  expect Set.of(cards.map(card => card.file_name())).size == cards.size
  expect Set.of(cards.map(card => card.person.seed(seed))).size == cards.size
  expect not cards.any(card => card.file_name().contains("/"))
}

test "a seed doesn't depend on the rest of the list" {
  expect from_list("Ann\nBo")[1].seed(7) == from_list("Bo")[0].seed(7)
  expect from_list("Bo")[0].seed(7) != from_list("Bo")[0].seed(8)
}
