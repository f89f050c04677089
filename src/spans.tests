type Hour = Int where 0 <= it < 8
type Length = Int where 1 <= it <= 4
data Change { is_free: Bool, first: Hour, length: Length }

fn hours(first: Int, after: Int) -> Span {
  Span { start: Moment.epoch() + 1h * first, end: Moment.epoch() + 1h * after }
}

test "spans that only touch don't overlap" {
  expect not hours(1, 2).overlaps(hours(2, 3)) and not hours(2, 3).overlaps(hours(1, 2))
  expect hours(1, 4).overlaps(hours(2, 3)) and hours(2, 3).overlaps(hours(1, 4))
}

test "free hours agree with a box for each hour" (changes: List<Change>) {
  var free = Hours {}, boxes = List.filled(12, false)
  for change in changes {
    span = hours(change.first, change.first + change.length)
    if change.is_free { free.add(span) } else { free.remove(span) }
    for hour in change.first..change.first + change.length { boxes[hour] = change.is_free }

    for first in 0..12 {
      for after in first + 1..=12 {
        expect free.covers(hours(first, after)) == boxes[first..after].all(box => box)
      }
    }
  }
}
