// Cuts a list with a value for each minute into the spans in which the value stays the same.

// It includes `from`, and stops just before `until`.
pub data Span { from: Size, until: Size }

pub fn Span.size(self) -> Int { @until - @from }

// Code uses `has` and claims use `includes`, so that one slip can't change both.
pub fn Span.has(self, minute: Int) -> Bool { @from <= minute < @until }
pub spec fn Span.includes(self, minute: Int) -> Bool { @from <= minute < @until }

// A span, and the value that each of its minutes has.
pub data Run<T> { span: Span, value: T }

// The first value is for the minute `start`.
pub fn runs<T: Equal + Copy>(values: [T], start: Size) -> List<Run<T>> {
  spec end = start + values.size
  claim every run in result { start <= run.span.from < run.span.until <= end }
  claim every run in result {
    every minute in run.span.from..run.span.until { values[minute - start] == run.value }
  }

  // No span could be longer.
  claim every run in result {
    (run.span.from == start or values[run.span.from - 1 - start] != run.value)
      and (run.span.until == end or values[run.span.until - start] != run.value)
  }

  claim every minute in start..end {
    any run in result { run.span.includes(minute) }
  }

  var found = List<Run<T>>(), from: Size = 0
  for at in 0..values.size {
    invariant every done in start..start + from {
      any run in found { run.span.includes(done) }
    }

    if at + 1 == values.size or values[at + 1] != values[from] {
      span = Span { from: start + from, until: start + at + 1 }
      found.push(Run { span, value: values[from] })
      from = at + 1
    }
  }

  found
}

expect runs([7, 7, 8, 7], 60).map(run => (run.span.from, run.span.until, run.value))
  == [(60, 62, 7), (62, 63, 8), (63, 64, 7)]

expect runs(List<Int>(), 0).is_empty()
