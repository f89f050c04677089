// Stretches of time, and sets of them.
import json { Json }

// A span includes its start and not its end, so one ride can begin as another ends.
pub data Span { start: Moment, end: Moment } where start < end

pub Span is Json

pub fn Span.overlaps(self, other: Span) -> Bool {
  claim result == (max(@start, other.start) < min(@end, other.end))

  @start < other.end and other.start < @end
}

// The times at which a driver is free. The spans are in order, and no two of them touch.
pub type Hours { pub readonly spans: List<Span> = [] }

pub Hours is Json

pub fn Hours.none_yet() -> Hours { Hours {} }

pub fn Hours.covers(self, wanted: Span) -> Bool {
  @spans.any(span => span.start <= wanted.start and wanted.end <= span.end)
}

pub fn Hours.add(edit self, added: Span) {
  first = @spans.partition_point(span => span.end < added.start)
  after = @spans.partition_point(span => span.start <= added.end)
  var start = added.start, end = added.end
  for touched in @spans[first..after] {
    start = min(start, touched.start)
    end = max(end, touched.end)
  }

  @spans.remove_range(first, after)
  @spans.insert(first, Span { start, end })
}

pub fn Hours.remove(edit self, removed: Span) {
  var kept = List<Span>()
  for span in @spans {
    if span.start < removed.start {
      kept.push(Span { start: span.start, end: min(span.end, removed.start) })
    }

    if removed.end < span.end {
      kept.push(Span { start: max(span.start, removed.end), end: span.end })
    }
  }

  @spans = kept
}
