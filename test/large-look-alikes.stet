// At this radius, the pair's first tries make portraits that are only 12% apart.
import ./tracing

fn main() { tracing.check_cards(["N26", "N46"], radius: 700) }
