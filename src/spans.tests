test "overlapping and covering agree with the minutes that two spans have" {
  for start in 0..8 {
    for end in start + 1..=8 {
      (fixed, other) = (Span { start: 3, end: 6 }, Span { start, end })
      minutes = List.filled_by(end - start, offset => start + offset)
      expect fixed.overlaps(other) == minutes.any(minute => fixed.has(minute))
      expect fixed.covers(other) == minutes.all(minute => fixed.has(minute))
    }
  }
}

type Start = Int where 0 <= it < 30
type Length = Int where 1 <= it <= 6

test "joining keeps just the same minutes, and leaves a gap between spans" (
  drawn: List<(Start, Length)>,
) {
  spans = drawn.map(((start, length)) => Span { start, end: start + length })
  joined = join(spans)
  for minute in 0..40 {
    expect joined.any(span => span.has(minute)) == spans.any(span => span.has(minute))
  }

  for i in 1..joined.size { expect joined[i - 1].end < joined[i].start }
}

test "a gap splits, trims or removes each span that it overlaps" {
  times = [(0, 10), (20, 30), (40, 50)].map(((start, end)) => Span { start, end })
  (start, end, left) = each<(Int, Int, List<(Int, Int)>)>(
    (2, 4, [(0, 2), (4, 10), (20, 30), (40, 50)]),
    (5, 45, [(0, 5), (45, 50)]),
    (10, 20, [(0, 10), (20, 30), (40, 50)]),
  )
  expect without(times, Span { start, end }).map(span => (span.start, span.end)) == left
}
