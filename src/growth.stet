// Grows a crystal: vapor diffuses, gathers on the ice as a film, and freezes.
import ./air { Air, Film }
import ./crystal { Crystal, touches_ice }
import ./hex { Spot }
import ./vapor { Vapor }

// A spot of air that touches the crystal.
data Site { spot: Spot, icy_sides: Int = 0, film: Film = Film {} }

type Growth { crystal: Crystal, vapor: Vapor, sites: Map<Spot, Site>, radius: Int = 0 }
  // Every site is air that touches the crystal, so it's free to freeze.
  claim every spot, site in @sites { site.spot == spot and is_site(@crystal, spot) }

spec fn is_site(crystal: Crystal, spot: Spot) -> Bool {
  not crystal.ice.has(spot) and touches_ice(crystal, spot)
}

pub type Ending = full_grown | at_border | stalled

pub data Grown { crystal: Crystal, ending: Ending }

// Nothing in the physics promises that a film ever freezes, so growth gives up after this many
// steps without a new ring. The driest air was measured to need under 3,000, out to radius 1,000.
const steps_per_ring = 100_000

// Grows a crystal on a grid that ends at the ring `border`. `airs[n]` is the air while the
// crystal's radius is n, so its radius is `airs.size` once it's full grown.
pub fn grow(airs: [Air], border: Int, patience: Size = steps_per_ring) -> Grown {
  claim terminates

  var growth = Growth { crystal: Crystal.new(), vapor: Vapor.new(border), sites: Map() }
  growth.open_sites_around(crystal.seed)
  var steps_left = patience
  while growth.radius < airs.size {
    decreases (max(airs.size - growth.radius, 0), steps_left)

    if growth.vapor.is_at_border() { return Grown { crystal: growth.crystal, ending: :at_border } }
    if steps_left == 0 { return Grown { crystal: growth.crystal, ending: :stalled } }

    radius = growth.radius
    growth.step(airs[radius])
    steps_left = if growth.radius > radius { patience } else { steps_left - 1 }
  }

  Grown { crystal: growth.crystal, ending: :full_grown }
}

fn Growth.step(edit self, air: Air) {
  proved require not @vapor.is_at_border()

  claim @radius >= old @radius

  @vapor.diffuse()

  // Every site decides before any freezes, so their order makes no difference.
  var frozen = List<Site>()
  for _, edit site in @sites {
    invariant every spot, other in @sites { other.spot == spot and is_site(@crystal, spot) }
    invariant every done in frozen { is_site(@crystal, done.spot) and not _rest.has(done.spot) }
    invariant frozen.all_distinct(done => done.spot)

    arrived = @vapor.collected(site.spot, site.icy_sides) * air.density()
    site.film.condense(arrived)
    if air.freezes(site.icy_sides, site.film, arrived) {
      frozen.push(site)
    } else {
      @vapor.deplete(site.spot, site.film.evaporate(air) / air.density())
    }
  }

  for at, site in frozen {
    invariant every spot, other in @sites { other.spot == spot and is_site(@crystal, spot) }
    invariant every i in 0..at { @crystal.ice.has(frozen[i].spot) }
    invariant every i in at..frozen.size { is_site(@crystal, frozen[i].spot) }

    _ = @sites.swap_remove(site.spot)
    @crystal.freeze(site.spot, air.thickness(site.film))
    @vapor.seal(site.spot)
    @radius = max(@radius, site.spot.ring)
  }

  for site in frozen { @open_sites_around(site.spot) }
}

fn Growth.open_sites_around(edit self, frozen: Spot) {
  proved require @crystal.ice.has(frozen)

  claim identical(@crystal, old @crystal) and @radius == old @radius

  for cell in frozen.cell().neighbors() {
    if @crystal.has(cell) { continue }
    spot = cell.fold()
    proof hex.touching_is_mutual(frozen, cell, spot)
    edit site = @sites.get_or_insert(spot, Site { spot })
    site.icy_sides = cell.neighbors().count(other => @crystal.has(other))
  }
}
