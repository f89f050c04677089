// Stretches of time, and sets of them.
import json { Json }

// A span includes its start and not its end, so one ride can begin as another ends.
pub data Span { start: Moment, end: Moment } where start < end

pub Span is Json

pub fn Span.overlaps(self, other: Span) -> Bool {
  claim result == (max(@start, other.start) < min(@end, other.end))

  @start < other.end and other.start < @end
}

pub spec fn Span.has(self, moment: Moment) -> Bool { @start <= moment < @end }

// The times at which a driver is free, or those at which they're busy.
pub type Hours { pub readonly spans: List<Span> = [] }
  // The spans are in order, and no two of them touch.
  claim every index in 1..@spans.size { @spans[index - 1].end < @spans[index].start },
    "a driver's busy or free hours are out of order, or touch"

pub Hours is Json

pub spec fn Hours.has(self, moment: Moment) -> Bool {
  any span in @spans { span.has(moment) }
}

// Hours only compares neighbours, so that reading a scheme stays quick. The rest follows from that.
proof fn all_are_apart(spans: [Span]) {
  require every index in 1..spans.size { spans[index - 1].end < spans[index].start }
  claim every later in 0..spans.size {
    every earlier in 0..later { spans[earlier].end < spans[later].start }
  }

  if spans.size > 1 { all_are_apart(spans[..spans.size - 1]) }
}

pub fn Hours.none_yet() -> Hours {
  claim result.spans.is_empty()

  Hours {}
}

pub fn Hours.covers(self, wanted: Span) -> Bool {
  claim result == every moment: Moment {
    if wanted.has(moment) { @has(moment) }
  }

  // If a span starts the wanted time and falls short, the driver isn't free just as it ends.
  prove every span in @spans { not @has(span.end) }

  @spans.any(span => span.start <= wanted.start and wanted.end <= span.end)
}

pub fn Hours.overlaps(self, wanted: Span) -> Bool {
  claim result == any moment: Moment { wanted.has(moment) and @has(moment) }

  // Two spans that overlap share the later of their starts.
  prove every span in @spans {
    if span.overlaps(wanted) {
      wanted.has(max(span.start, wanted.start)) and @has(max(span.start, wanted.start))
    }
  }

  @spans.any(span => span.overlaps(wanted))
}

// Returns each whole stretch that overlaps any of those wanted, earliest first.
pub fn Hours.overlapping(self, wanted: [Span]) -> List<Span> {
  @spans.filter(span => wanted.any(other => span.overlaps(other)))
}

pub fn Hours.add(edit self, added: Span) {
  claim every moment: Moment {
    @has(moment) == ((old self).has(moment) or added.has(moment))
  }

  proof all_are_apart(@spans)
  first = @spans.partition_point(span => span.end < added.start)
  after = @spans.partition_point(span => span.start <= added.end)
  var start = added.start, end = added.end
  for done, touched in @spans[first..after] {
    invariant start == if done == 0 { added.start } else { min(added.start, @spans[first].start) }
    invariant end
      == if done == 0 { added.end } else { max(added.end, @spans[first + done - 1].end) }

    start = min(start, touched.start)
    end = max(end, touched.end)
  }

  @spans.remove_range(first, after)
  @spans.insert(first, Span { start, end })
}

pub fn Hours.remove(edit self, removed: Span) {
  claim every moment: Moment {
    @has(moment) == ((old self).has(moment) and not removed.has(moment))
  }

  var kept = List<Span>()
  for done, span in @spans {
    invariant kept.is_empty() or (done > 0 and kept[kept.size - 1].end <= @spans[done - 1].end)

    if span.start < removed.start {
      kept.push(Span { start: span.start, end: min(span.end, removed.start) })
    }

    if removed.end < span.end {
      kept.push(Span { start: max(span.start, removed.end), end: span.end })
    }
  }

  @spans = kept
}

pub fn Hours.add_all(edit self, added: [Span]) {
  claim every moment: Moment {
    @has(moment) == ((old self).has(moment) or added.any(span => span.has(moment)))
  }

  for span in added { @add(span) }
}

pub fn Hours.remove_all(edit self, removed: [Span]) {
  claim every moment: Moment {
    @has(moment) == ((old self).has(moment) and not removed.any(span => span.has(moment)))
  }

  for span in removed { @remove(span) }
}
