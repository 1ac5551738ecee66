// What a run says about each card. One that has a portrait gets a line on standard output, and one
// that has none is named on standard error.
import io
import system
import ./cards { Card }
import ./growth { Ending }
import ./record { Gift }
import ./snowfall { Flake }

pub fn kept(gift: Gift) { io.write_stdout("{gift.file_name}, kept\n") }

pub fn redrawn(gift: Gift) { io.write_stdout("{gift.file_name}, redrawn\n") }

pub fn given(gift: Gift, flake: Flake) {
  io.write_stdout(
    "{gift.file_name}{remarks(flake.attempt, flake.crystal.radius(), flake.ending)}\n"
  )
}

fn remarks(attempt: Int, radius: Int, ending: Ending) -> Text {
  var text = ""
  if attempt > 1 { text.add(", on try {attempt}") }
  match ending {
    :full_grown => {}
    :at_border => text.add(", stopped at radius {radius} to stay clear of the border")
    :stalled => text.add(", stopped growing at radius {radius}")
  }

  text
}

pub fn no_flake(card: Card) {
  claim any io.print_error(line) returned _ {
    line == "no flake for card {card.number}, {system.unquoted_line(card.person.name)}"
  }

  io.print_error("no flake for card {card.number}, {system.unquoted_line(card.person.name)}")
}

pub fn no_picture(gift: Gift) {
  claim any io.print_error(line) returned _ {
    line.starts_with(
      "no picture for card {gift.card.number}, {system.unquoted_line(gift.card.person.name)}: "
    )
  }

  io.print_error(
    "no picture for card {gift.card.number}, {system.unquoted_line(gift.card.person.name)}: "
      + "{gift.file_name} is empty, or a link that leads to no picture; removing it allows a redraw"
  )
}

// The numbers of cards that needed a flake and got none, and whose portraits are blank.
pub data Shortfall { missed: Int, blank: Int }

pub fn Shortfall.summary(self, total: Int) -> Text {
  blank = "{@blank} of {total} cards had no picture"
  missed = "{@missed} of {total} cards got no flake that differs enough"
  advice = "raise --tries, lower --min-difference or add stages to --fall"
  if @missed == 0 { return blank }
  if @blank == 0 { return "{missed}; {advice}" }
  "{blank}, and {missed}; for those with no flake, {advice}"
}
