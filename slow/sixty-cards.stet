// Compares the portraits of a whole list. README.md says how to run it.
import ../test/tracing

fn main() {
  var names = List<Text>()
  for name in ["Ann", "Bo", "Cy", "Dee", "Eve", "Fay", "Gus", "Hal", "Ivy", "Jo"] {
    for surname in ["Li", "Ng", "Day", "Roe", "Fox", "Kim"] { names.push("{name} {surname}") }
  }

  tracing.check_cards(names)
}
