// How a road's spans and segments fit together.

part of spirals

spec fn is_unbroken(segments: [Segment]) -> Bool {
  every i in 1..segments.size { segments[i].start == segments[i - 1].end }
}

spec fn leads_to(segments: [Segment], joint: Joint) -> Bool {
  is_unbroken(segments) and (segments.size == 0 or segments[segments.size - 1].end == joint)
}

spec fn Span.runs_between(self, start: Joint, end: Joint) -> Bool {
  @start_station == start.station
    and @start == start.pose()
    and @end_station == end.station
    and @end == end.pose()
}

// Each span runs from the start of its first segment to the end of its last, and each segment names
// the span that it's in.
spec fn are_shared_out(segments: [Segment], spans: [Span], firsts: [Size]) -> Bool {
  firsts.size == spans.size + 1
    and firsts[0] == 0
    and firsts[spans.size] == segments.size
    and (every piece, span in spans {
      (first, end) = (firsts[piece], firsts[piece + 1])
      first < end <= segments.size
        and span.runs_between(segments[first].start, segments[end - 1].end)
        and every i in first..end { segments[i].piece == piece }
    })
    and (every i, segment in segments {
      segment.piece < spans.size and firsts[segment.piece] <= i < firsts[segment.piece + 1]
    })
}

// Whether these are the earlier segments, followed by some of one piece that run between two
// joints.
spec fn extends(
  segments: [Segment],
  earlier: [Segment],
  piece: Int,
  start: Joint,
  end: Joint,
) -> Bool {
  earlier.is_prefix_of(segments)
    and (every i in earlier.size..segments.size { segments[i].piece == piece })
    and start == if segments.size > earlier.size { segments[earlier.size].start } else { end }
}

proof fn one_more_span(
  earlier: [Segment],
  segments: [Segment],
  spans: [Span],
  firsts: [Size],
  span: Span,
  start: Joint,
  end: Joint,
) {
  require are_shared_out(earlier, spans, firsts), segments.size <= 1 << 48
  require extends(segments, earlier, spans.size, start, end), leads_to(segments, end)
  require span.runs_between(start, end), start.station < end.station
  claim are_shared_out(segments, spans + [span], firsts + [segments.size])
}

proof fn stations_rise(segments: [Segment]) {
  require is_unbroken(segments)
  claim every j in 0..segments.size {
    every i in 0..j { segments[i].end.station <= segments[j].start.station }
  }
}
