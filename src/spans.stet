// Cuts a list with a value for each minute into the spans in which the value stays the same.

// It includes `from`, and stops just before `until`.
pub data Span { from: Size, until: Size }

pub fn Span.size(self) -> Int { @until - @from }

pub fn of<T: Equal>(values: [T]) -> List<Span> {
  claim every span in result { span.from < span.until <= values.size }
  claim every span in result {
    every at in span.from..span.until { values[at] == values[span.from] }
  }

  // No span could be longer.
  claim every span in result {
    (span.from == 0 or values[span.from - 1] != values[span.from])
      and (span.until == values.size or values[span.until] != values[span.from])
  }

  claim every at in 0..values.size {
    any span in result { span.from <= at < span.until }
  }

  var found = List<Span>(), from: Size = 0
  for at in 0..values.size {
    invariant every done in 0..from {
      any span in found { span.from <= done < span.until }
    }

    if at + 1 == values.size or values[at + 1] != values[from] {
      found.push(Span { from, until: at + 1 })
      from = at + 1
    }
  }

  found
}

expect of([7, 7, 8, 7]).map(span => (span.from, span.until)) == [(0, 2), (2, 3), (3, 4)]
expect of(List<Int>()).is_empty()
