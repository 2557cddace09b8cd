fn span(start: Minute, end: Minute) -> Span { Span { start, end } }

test "the teacher attends the opening, each assessed portion and the close" {
  portions: Portions = [
    Portion { technique: "foot", minutes: 20 },
    Portion { technique: "back", minutes: 10, assessed: true },
    Portion { technique: "back", minutes: 30 },
  ]

  treatment = Treatment { opening_minutes: 5, closing_minutes: 3, portions }
  expect treatment.span(100) == span(100, 160)
  expect treatment.observations(100) == [span(100, 105), span(120, 130), span(157, 160)]
}
