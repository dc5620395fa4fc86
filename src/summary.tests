fn summary_of(minutes: [Celsius?]) -> Summary {
  summarize(Span { from: 10, until: 10 + minutes.size }, minutes, Comfort { low: 18, high: 24 })
}

test "the average weighs each temperature by its minutes, and leaves out unknown ones" {
  expect summary_of([20, 20, 20, none, 24]).average == 21
  expect summary_of([none, none]).average is none
}

test "the average is rounded to the nearest hundredth, and a tie to the even one" {
  expect summary_of([20, 20, 21]).average == 20.33
  expect summary_of([-0.01, -0.02]).average == -0.02
  expect summary_of([0.02, 0.03]).average == 0.02
}

test "the ends of the comfort range are comfortable, and an unknown minute isn't outside it" {
  summary = summary_of([17.99, 18, none, 24, 24.01, 30])
  expect (summary.too_cold, summary.too_warm, summary.measured, summary.unknown) == (1, 2, 5, 1)
}

test "unknown minutes in a row make one gap" {
  expect summary_of([none, none, 20, none]).gaps
    == [Span { from: 10, until: 12 }, Span { from: 13, until: 14 }]
}
