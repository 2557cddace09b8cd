test "overlapping and covering agree with the minutes that two spans have" {
  for start in 0..8 {
    for end in start + 1..=8 {
      (fixed, other) = (Span { start: 3, end: 6 }, Span { start, end })
      minutes = List.filled_by(end - start, offset => start + offset)
      expect fixed.overlaps(other) == minutes.any(minute => fixed.has(minute))
      expect fixed.covers(other) == minutes.all(minute => fixed.has(minute))
    }
  }
}
