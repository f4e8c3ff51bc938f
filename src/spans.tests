import ./adjustments { Combine, Limit, Scale, Threshold }

expect nearest_inside([Span(0, 5), Span(0, 5), Span(0, 5)], [-1, 3, 9]) == [0, 3, 5]

// The claims say that no value is lost. These show that the spans are narrow too.
const wide = Span(-100, 100)

expect forward(:flip, Span(-2, 5), wide) == Span(-5, 2)
expect forward(:threshold(Threshold { level: 6 }), Span(-2, 5), wide) == Span(0, 0)
expect forward(:combine(Combine { using: :difference }), Span(0, 5), Span(1, 2)) == Span(-2, 4)

expect backward(:scale(Scale { percent: 50 }), Span(0, 2), wide, wide).0 == Span(-1, 5)
expect backward(:scale(Scale { percent: 300 }), Span(4, 5), wide, wide).0.is_empty()
expect backward(:limit(Limit { low: 0, high: 9 }), Span(4, 9), wide, wide).0 == Span(4, 100)
expect backward(:threshold(Threshold { level: 6 }), Span(1, 1), wide, wide).0 == Span(6, 100)
expect backward(:threshold(Threshold { level: 6 }), Span(0, 0), wide, wide).0 == Span(-100, 5)

expect backward(:combine(Combine { using: :sum }), Span(9, 20), Span(0, 6), Span(0, 5))
  == (Span(4, 6), Span(3, 5))

expect backward(:combine(Combine { using: :max }), Span(6, 9), Span(0, 9), Span(0, 5))
  == (Span(6, 9), Span(0, 5))
