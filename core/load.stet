// A long load's dimensions, and the bends that it can take.

import ./piece { Bend, Piece, least_radius }
import ./units { Metres }

// Seen from above, the body is a rectangle on the axis through two bogies, which are `spacing`
// apart. The overhangs are how far it reaches beyond them.
pub type Load {
  pub readonly width: Metres,
  pub readonly spacing: Metres,
  pub readonly front_overhang: Metres,
  pub readonly rear_overhang: Metres,
}
  claim 0 <= @width <= 50 and 1 <= @spacing <= 200
  claim 0 <= @front_overhang <= 200 and 0 <= @rear_overhang <= 200

// The first dimension that's outside its limits.
pub type BadDimension = width | spacing | front_overhang | rear_overhang

pub BadDimension is Shown {
  fn text(self) -> Text {
    match self {
      :width => "a load's width has to be from 0 to 50 m"
      :spacing => "a load's bogie spacing has to be from 1 to 200 m"
      :front_overhang => "a load's front overhang has to be from 0 to 200 m"
      :rear_overhang => "a load's rear overhang has to be from 0 to 200 m"
    }
  }
}

pub fn Load.new(
  width: Metres,
  spacing: Metres,
  front_overhang: Metres,
  rear_overhang: Metres,
) -> Load fails BadDimension {
  claim never panics
  claim if width < 0 or width > 50 {
    fails :width
  } else if spacing < 1 or spacing > 200 {
    fails :spacing
  } else if front_overhang < 0 or front_overhang > 200 {
    fails :front_overhang
  } else if rear_overhang < 0 or rear_overhang > 200 {
    fails :rear_overhang
  } else {
    succeeds
  }

  claim if succeeds {
    (result.width, result.spacing) == (width, spacing)
      and (result.front_overhang, result.rear_overhang) == (front_overhang, rear_overhang)
  }

  if not (0 <= width <= 50) { fail :width }
  if not (1 <= spacing <= 200) { fail :spacing }
  if not (0 <= front_overhang <= 200) { fail :front_overhang }
  if not (0 <= rear_overhang <= 200) { fail :rear_overhang }
  Load { width, spacing, front_overhang, rear_overhang }
}

// The limit on a radius as README.md gives it, for claims.
pub spec fn Load.is_defeated_by(self, piece: Piece) -> Bool {
  is_under_three_fifths(piece.start, @spacing) or is_under_three_fifths(piece.end, @spacing)
}

spec fn is_under_three_fifths(bend: Bend, spacing: Metres) -> Bool {
  bend is :left(radius) | :right(radius) and 5 * radius.units < 3 * spacing.units
}

pub fn Load.can_steer(self, piece: Piece) -> Bool {
  claim never panics
  claim result == not @is_defeated_by(piece)

  radius = least_radius(piece) else return true
  radius >= (@spacing * 3).div(5, :up)
}

// On a road that the load can steer, the bogies are less than this far apart along the road. Up to
// here, the straight line between two places grows with the road between them.
pub fn Load.longest_arc(self) -> Metres { (@spacing * 6).div(5, :up) }
