// Each pair's first tries make portraits less than 13% apart, and were once accepted at 15%.
import ./tracing

fn main() {
  tracing.check_cards([
    "Ann Fox", "Jo Li", "Bo Fox", "Cy Day", "Gus Kim", "Jo Roe", "Dee Li", "Jo Fox",
  ])
}
