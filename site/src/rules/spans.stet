// The least and the most that something could come to, depending on which card is drawn.

pub data Span { least: Int, most: Int }

pub fn of(figures: [Int]) -> Span? {
  claim (result is none) == figures.is_empty()
  claim if result is some(span) {
    figures.has(span.least)
      and figures.has(span.most)
      and every figure in figures { span.least <= figure <= span.most }
  }

  Span { least: try figures.min(), most: try figures.max() }
}
