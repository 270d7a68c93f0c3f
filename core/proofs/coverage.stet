// Why what a search has ruled out stays ruled out, and adds up to the whole segment.

part of search

// Whether it's unchanged, or else a nearer place on the segment with this index.
spec fn Closest.improves(
  self,
  before: Closest,
  index: Size,
  segment: Segment,
  target: Target,
) -> Bool {
  @is_in_range()
    and @tie_limit() <= before.tie_limit()
    and (self == before or (@segment == index and @is_on(segment, target)))
}

proof fn look_settles(segment: Segment, target: Target, look: Look, limit: Int) {
  spec probe = Probe.new(segment, look.at, target)
  spec is_too_short = look.stretch.to - look.stretch.from <= 1

  require look.stretch.has(look.at)

  claim if i128(probe.lower_bound(segment, look.stretch)) >= limit
      or (is_too_short and i128(probe.squared_distance) >= limit) {
    are_settled(segment, target, look.stretch.from, look.stretch.to + 1, limit)
  }

  unfold look.bound(segment, target)
}

pub proof fn stays_ruled_out(segment: Segment, target: Target, earlier_limit: Int, limit: Int) {
  about is_ruled_out(segment, target, earlier_limit), is_ruled_out(segment, target, limit)
  claim if is_ruled_out(segment, target, earlier_limit) and limit <= earlier_limit {
    is_ruled_out(segment, target, limit)
  }
}

// The stretch that's looked at next.
spec fn top(waiting: [Stretch], count: Int) -> Stretch {
  waiting.get(count - 1) else Stretch { from: whole, to: whole }
}
