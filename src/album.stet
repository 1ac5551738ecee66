// The outlines of the flakes that have been accepted so far.
import ./outline { Outline, difference, percent_apart }

pub type MinDifference = Int where 1 <= it <= 100

// The first `inherited` outlines are from earlier runs, which may have asked for less difference.
pub type Album {
  pub readonly min_difference: MinDifference,
  pub readonly inherited: Size,
  pub readonly outlines: List<Outline>,
}
  // Each flake that this run has accepted differs enough from every other, old or new.
  claim every i, a in @outlines {
    every j, b in @outlines {
      i == j or max(i, j) < @inherited or percent_apart(a, b) >= @min_difference
    }
  }

pub fn Album.new(min_difference: MinDifference, take earlier: List<Outline> = []) -> Album {
  Album { min_difference, inherited: earlier.size, outlines: earlier }
}

pub spec fn has_room_for(album: Album, candidate: Outline) -> Bool {
  every kept in album.outlines { percent_apart(kept, candidate) >= album.min_difference }
}

// Keeps the outline and returns true, unless it's too like one that's already here.
pub fn Album.accept(edit self, take candidate: Outline) -> Bool {
  claim result == has_room_for(old self, old candidate)
  claim @outlines == if result { old @outlines + [old candidate] } else { old @outlines }
  claim @min_difference == old @min_difference

  if @outlines.any(kept => difference(kept, candidate) < @min_difference) { return false }

  // The test above only looked one way round, and the difference is the same from the other side.
  prove every kept in @outlines { percent_apart(candidate, kept) >= @min_difference } by {
    outline.difference_is_fair(kept, candidate)
  }

  @outlines.push(candidate)
  true
}

// Whatever the setting, nobody gets the same outline as somebody else.
pub proof fn has_no_twins(album: Album, i: Size, j: Size) {
  require i < j < album.outlines.size, j >= album.inherited

  claim album.outlines[i] != album.outlines[j]

  outline.difference_is_fair(album.outlines[i], album.outlines[j])
}
