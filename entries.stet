// Entries for an assessor's report: a distance in whole millimetres, with a verdict.

part of spirals

// How close a road's line comes to an obstacle. It prints as in "4.326 m, clear".
pub type Entry {
  // The distance, to the nearest millimetre.
  pub readonly figure: Metres,
  pub readonly is_clear: Bool,
  pub readonly nearest: Nearest,
}

Entry is Shown {
  fn text(self) -> Text { entry_text(@figure, @is_clear) }
}

// An obstacle's entry. It's clear if its figure is more than the margin, unless `clearance` says
// that it isn't clear.
pub fn Road.entry(self, obstacle: Obstacle, margin: Metres) -> Entry fails QueryError {
  found = @clearance(obstacle, margin)
  figure = figure_of(found.nearest.distance)
  Entry { figure, is_clear: verdict_on(figure, margin, found.is_clear), nearest: found.nearest }
}

// How close a load's whole run comes to an obstacle. It prints as an Entry does, and its placing
// and points are a LoadClearance's.
pub type LoadEntry {
  // The distance, to the nearest millimetre.
  pub readonly figure: Metres,
  pub readonly is_clear: Bool,
  pub readonly placing: Placing,
  pub readonly body_point: Point,
  pub readonly obstacle_point: Point,
}

LoadEntry is Shown {
  fn text(self) -> Text { entry_text(@figure, @is_clear) }
}

// The same as a road's entry, but measured from the whole body, all through the run.
pub fn Run.entry(self, obstacle: Obstacle, margin: Metres) -> LoadEntry fails QueryError {
  found = @clearance(obstacle, margin)
  figure = figure_of(found.distance)
  LoadEntry {
    figure,
    is_clear: verdict_on(figure, margin, found.is_clear),
    placing: found.placing,
    body_point: found.body_point,
    obstacle_point: found.obstacle_point,
  }
}

fn figure_of(distance: Metres) -> Metres {
  distance.round(3, :half_up) else panic("a distance is no longer than the grid's diagonal")
}

// The figure alone isn't enough. Rounding up can take it past a margin that's finer than a
// millimetre, while the obstacle itself is inside that margin.
fn verdict_on(figure: Metres, margin: Metres, is_distance_clear: Bool) -> Bool {
  figure > margin and is_distance_clear
}

type ThreePlaces = Decimal(3)

fn entry_text(figure: Metres, is_clear: Bool) -> Text {
  shown = ThreePlaces.from_decimal(figure, :down) else panic("fewer places always fit")
  if is_clear { "{shown} m, clear" } else { "{shown} m, not clear" }
}
