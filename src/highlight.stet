// Marks the words of a title that a quantity came from.

// Byte offsets into a title.
pub data Span { start: Size, end: Size } where start <= end

// Puts «» around each span. Spans may come in any order, and those with only spaces between them
// share one pair.
pub fn marked(title: Str, spans: [Span]) -> Text {
  require spans.all(span => span.end <= title.size)

  rewritten(title, joined(title, spans), words => "«{words}»")
}

// Rewrites the text of each span. They may come in any order, but can't overlap.
pub fn rewritten(title: Str, spans: [Span], rewrite: fn(Str) -> Text) -> Text {
  var text = "", done = 0
  for span in spans.sorted_by(span => span.start) {
    text.add("{title[done..span.start]}{rewrite(title[span.start..span.end])}")
    done = span.end
  }

  text + title[done..]
}

// Cuts the gaps out of spans that are in order. A gap is wholly inside a span, or outside them all.
pub fn without(spans: [Span], gaps: [Span]) -> List<Span> {
  sorted = gaps.sorted_by(gap => (gap.start, -gap.end))
  var parts = List<Span>(), next = 0
  for span in spans {
    var start = span.start
    while sorted.get(next) is some(gap) and gap.start < span.end {
      if gap.start > start {
        parts.push(Span { start, end: gap.start })
        start = gap.end
      }

      next += 1
    }

    parts.push(Span { start, end: span.end })
  }

  parts
}

fn joined(title: Str, spans: [Span]) -> List<Span> {
  var found = List<Span>()
  for span in spans.sorted_by(span => span.start) {
    if found.last() is some(last)
        and (span.start <= last.end or title[last.end..span.start].is_blank()) {
      found[found.size - 1] = Span { start: last.start, end: max(last.end, span.end) }
    } else {
      found.push(span)
    }
  }

  found
}
