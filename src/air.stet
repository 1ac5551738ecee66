// The air around a crystal, and the rule for when a cell beside the crystal freezes.
//
// The model follows Gravner and Griffeath, "Modeling snow crystal growth II" (Physica D, 2008).
// Amounts of water are in the units of that paper, where a cell of ordinary ice holds 1.

pub type Fraction = F64 where 0.0 <= it <= 1.0

// Damp air grows branches, and dry air grows plates. `warmth` sets their character: warmer air
// melts more of the film, which makes the plates narrower and bolder.
pub data Air { humidity: Fraction, warmth: Fraction }

// The water that has gathered in a cell beside the crystal, as liquid and as frost.
pub data Film { liquid: F64 = 0.0, frost: F64 = 0.0 }

const frost_share = 0.04   // Of the vapor that lands, this much turns straight to frost.
const frost_loss = 0.0001  // This much of the frost evaporates in each step.

// The water in a cell of undisturbed air.
pub fn Air.density(self) -> F64 { 0.56 + 0.44 * @humidity }

pub fn Film.condense(edit self, vapor: F64) {
  @liquid += (1.0 - frost_share) * vapor
  @frost += frost_share * vapor
}

// Returns the water that goes back into the air.
pub fn Film.evaporate(edit self, air: Air) -> F64 {
  from_liquid = (0.005 + 0.008 * air.warmth * air.humidity) * @liquid
  from_frost = frost_loss * @frost
  @liquid -= from_liquid
  @frost -= from_frost
  from_liquid + from_frost
}

// The thickness of the ice that a film freezes into. Damper air thickens the crystal's faces too,
// so each change in the air leaves a rib along the edge of that moment.
pub fn Air.thickness(self, film: Film) -> F64 { film.liquid + film.frost + 1.5 * @humidity }

// Whether a cell with this many sides of ice freezes, given the vapor that has just reached it.
pub fn Air.freezes(self, icy_sides: Int, film: Film, vapor: F64) -> Bool {
  // Tips and flat faces need a thick film, which is what keeps facets straight.
  if icy_sides <= 2 { return film.liquid >= 2.6 - 0.5 * @humidity }

  // A notch needs less. Where vapor is scarce it needs hardly any, and the ice spreads as a thin
  // plate.
  if icy_sides == 3 {
    is_scarce = vapor < (0.025 + 0.035 * @warmth) * (1.0 - @humidity) * (1.0 - @humidity)
    return film.liquid >= if is_scarce { 0.08 + 0.2 * @warmth } else { 1.0 }
  }

  true  // A hollow always fills.
}

test "the more ice is around a cell, the less water it needs to freeze" (air: Air, tenths: u8) {
  film = Film { liquid: F64(tenths) / 10.0 }
  sides = each(1..6)
  vapor = each(0.0, 0.5)
  if air.freezes(sides, film, vapor) { expect air.freezes(sides + 1, film, vapor) }
}

test "a film neither makes nor loses water" (air: Air) {
  var film = Film {}
  film.condense(0.8)
  returned = film.evaporate(air)
  expect returned > 0.0 and (film.liquid + film.frost + returned).is_near(0.8, 1e-12)
}
