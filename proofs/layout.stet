// How a road's spans and segments fit together.

part of spirals

spec fn is_unbroken(segments: [Segment]) -> Bool {
  every i in 1..segments.size { segments[i].start == segments[i - 1].end }
}

// Whether the segments end at this joint, and another can start from it.
spec fn leads_to(segments: [Segment], joint: Joint) -> Bool {
  joint.is_sound()
    and joint.position.is_on_grid()
    and is_unbroken(segments)
    and (segments.size == 0 or segments[segments.size - 1].end == joint)
}

spec fn Span.runs_between(self, start: Joint, end: Joint) -> Bool {
  start.is_sound()
    and end.is_sound()
    and @start_station == start.station
    and @start == start.pose()
    and @end_station == end.station
    and @end == end.pose()
}

// Each span runs from the start of its first segment to the end of its last, and each segment names
// the span that it's in.
spec fn are_shared_out(segments: [Segment], spans: [Span], firsts: [Size]) -> Bool {
  firsts.size == spans.size + 1
    and firsts[0] == 0
    and firsts[spans.size] == segments.size
    and (every piece, span in spans {
      (first, end) = (firsts[piece], firsts[piece + 1])
      first < end <= segments.size
        and span.runs_between(segments[first].start, segments[end - 1].end)
        and every i in first..end { segments[i].piece == piece }
    })
    and (every i, segment in segments {
      segment.piece < spans.size and firsts[segment.piece] <= i < firsts[segment.piece + 1]
    })
}

// Whether these are the earlier segments, followed by some of one piece that run between two
// joints.
spec fn extends(
  segments: [Segment],
  earlier: [Segment],
  piece: Int,
  start: Joint,
  end: Joint,
) -> Bool {
  earlier.is_prefix_of(segments)
    and (every i in earlier.size..segments.size { segments[i].piece == piece })
    and start == if segments.size > earlier.size { segments[earlier.size].start } else { end }
}

proof fn one_more_span(
  earlier: [Segment],
  segments: [Segment],
  spans: [Span],
  firsts: [Size],
  span: Span,
  start: Joint,
  end: Joint,
) {
  require are_shared_out(earlier, spans, firsts), segments.size <= 1 << 48
  require extends(segments, earlier, spans.size, start, end), leads_to(segments, end)
  require span.runs_between(start, end), start.station < end.station
  claim are_shared_out(segments, spans + [span], firsts + [segments.size])
}

proof fn stations_rise(segments: [Segment]) {
  require is_unbroken(segments)
  claim every j in 0..segments.size {
    every i in 0..j { segments[i].end.station <= segments[j].start.station }
  }
}

spec fn has_joint(segment: Segment, station: Metres, pose: Pose) -> Bool {
  (segment.start.station == station and segment.start.pose() == pose)
    or (segment.end.station == station and segment.end.pose() == pose)
}

// If a span starts or ends at a station, any segment that reaches that station has the same joint.
proof fn joints_agree(road: Road, segment: Segment, station: Metres) {
  require road.segments.has(segment), segment.start.station <= station <= segment.end.station
  claim every piece, span in road.spans {
    (if station == span.start_station { has_joint(segment, station, span.start) })
      and (if station == span.end_station { has_joint(segment, station, span.end) })
  } by {
    index = road.segments.find(segment) else never
    only_neighbours_meet(road.segments, index, road.firsts[piece], station)
    only_neighbours_meet(road.segments, index, road.firsts[piece + 1] - 1, station)
  }
}

proof fn only_neighbours_meet(segments: [Segment], i: Int, j: Int, station: Metres) {
  require is_unbroken(segments), 0 <= i < segments.size, 0 <= j < segments.size
  require segments[i].start.station <= station <= segments[i].end.station
  claim if station == segments[j].start.station { i == j or i == j - 1 }
  claim if station == segments[j].end.station { i == j or i == j + 1 }

  stations_rise(segments)
}

proof fn firsts_rise(road: Road) {
  claim every j in 0..road.firsts.size {
    every i in 0..j { road.firsts[i] < road.firsts[j] }
  }
}

proof fn stations_are_on_road(road: Road) {
  claim every segment in road.segments { segment.end.station <= road.length }
  claim every span in road.spans { 0 <= span.start_station < span.end_station <= road.length }

  stations_rise(road.segments)
  prove road.segments[road.segments.size - 1].end.station == road.length
}

proof fn lies_in_its_span(road: Road, index: Int) {
  require 0 <= index < road.segments.size
  claim road.spans.get(road.segments[index].piece) is some(span)
    and span.start_station <= road.segments[index].start.station
    and road.segments[index].end.station <= span.end_station

  stations_rise(road.segments)
  piece = road.segments[index].piece
  (first, last) = (road.firsts[piece], road.firsts[piece + 1] - 1)
  prove first <= index <= last < road.segments.size
  prove road.spans[piece].runs_between(road.segments[first].start, road.segments[last].end)
}
