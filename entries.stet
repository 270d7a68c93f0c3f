// Entries for an assessor's report: a distance in whole millimetres, with a verdict.

part of spirals

// How close a road's line comes to an obstacle. It prints as in "4.326 m, clear".
pub type Entry {
  // The distance, to the nearest millimetre.
  pub readonly figure: Metres,
  pub readonly is_clear: Bool,
  pub readonly nearest: Nearest,
}
  claim is_whole_millimetres(@figure)

Entry is Shown {
  fn text(self) -> Text {
    claim never panics
    claim shows(result, @figure, @is_clear)

    entry_text(@figure, @is_clear)
  }
}

// An obstacle's entry. It's clear if its figure is more than the margin, unless `clearance` says
// that it isn't clear.
pub fn Road.entry(self, obstacle: Obstacle, margin: Metres) -> Entry fails QueryError {
  claim never panics
  claim terminates
  claim if fault_in(obstacle, margin) is some(fault) { fails fault } else { succeeds }
  claim if succeeds {
    any Road.clearance(road, asked, at) returned found {
      identical(road, self)
        and asked == obstacle
        and at == margin
        and result.nearest == found.nearest
        and is_figure_for(result.figure, found.nearest.distance)
        and result.is_clear == (result.figure > margin and found.is_clear)
    }
  }

  // No entry clears an obstacle that might be within the margin, however its figure was rounded.
  claim if succeeds and result.is_clear {
    result.nearest.distance > margin + @error_bound
      and @keeps_away(0, @segments.size, obstacle, margin + @error_bound)
  }

  // With a margin in whole millimetres, anyone can check the verdict by eye.
  claim if succeeds and is_whole_millimetres(margin) and @error_bound < 0.0005 {
    result.is_clear == (result.figure > margin)
  }

  found = @clearance(obstacle, margin)
  figure = figure_of(found.nearest.distance)
  Entry { figure, is_clear: verdict_on(figure, margin, found.is_clear), nearest: found.nearest }
}

// How close a load's whole run comes to an obstacle. It prints as an Entry does, and its placing
// and points are a LoadClearance's.
pub type LoadEntry {
  // The distance, to the nearest millimetre.
  pub readonly figure: Metres,
  pub readonly is_clear: Bool,
  pub readonly placing: Placing,
  pub readonly body_point: Point,
  pub readonly obstacle_point: Point,
}
  claim is_whole_millimetres(@figure)

LoadEntry is Shown {
  fn text(self) -> Text {
    claim never panics
    claim shows(result, @figure, @is_clear)

    entry_text(@figure, @is_clear)
  }
}

// The same as a road's entry, but measured from the whole body, all through the run.
pub fn Run.entry(self, obstacle: Obstacle, margin: Metres) -> LoadEntry fails QueryError {
  claim never panics
  claim terminates
  claim if fault_in(obstacle, margin) is some(fault) { fails fault } else { succeeds }
  claim if succeeds {
    any Run.clearance(run, asked, at) returned found {
      identical(run, self)
        and asked == obstacle
        and at == margin
        and result.placing == found.placing
        and result.body_point == found.body_point
        and result.obstacle_point == found.obstacle_point
        and is_figure_for(result.figure, found.distance)
        and result.is_clear == (result.figure > margin and found.is_clear)
    }
  }

  // No entry clears an obstacle that the body might bring within the margin, at any moment.
  claim if succeeds and result.is_clear {
    passage.keeps_away(@course, Target.new(obstacle), margin + promised_slack)
  }

  claim if succeeds and is_whole_millimetres(margin) and @error_bound < 0.0005 {
    result.is_clear == (result.figure > margin)
  }

  found = @clearance(obstacle, margin)
  figure = figure_of(found.distance)
  LoadEntry {
    figure,
    is_clear: verdict_on(figure, margin, found.is_clear),
    placing: found.placing,
    body_point: found.body_point,
    obstacle_point: found.obstacle_point,
  }
}

fn figure_of(distance: Metres) -> Metres {
  distance.round(3, :half_up) else panic("a distance is no longer than the grid's diagonal")
}

// The figure alone isn't enough. Rounding up can take it past a margin that's finer than a
// millimetre, while the obstacle itself is inside that margin.
fn verdict_on(figure: Metres, margin: Metres, is_distance_clear: Bool) -> Bool {
  figure > margin and is_distance_clear
}

type ThreePlaces = Decimal(3)

fn entry_text(figure: Metres, is_clear: Bool) -> Text {
  shown = ThreePlaces.from_decimal(figure, :down) else panic("fewer places always fit")
  if is_clear { "{shown} m, clear" } else { "{shown} m, not clear" }
}
