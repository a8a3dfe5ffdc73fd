// How a figure that depends on the next card is worded.
import ../rules/spans { Span }

// Gives "3 to 4", or just "3" if there's only one possibility.
pub fn of(span: Span) -> Text {
  if span.least == span.most { "{span.least}" } else { "{span.least} to {span.most}" }
}

expect of(Span { least: 3, most: 4 }) == "3 to 4" and of(Span { least: 3, most: 3 }) == "3"
