// Holds a document's text end to end, and never more of it than the budget.

pub type Budget = Int where it >= 0
pub data Span { start: Size, end: Size }
pub data OverBudget {}

pub spec fn Span.size(self) -> Int { @end - @start }

pub type Pool { text: Text, pub readonly budget: Budget }
  claim @text.size <= @budget

pub fn Pool.new(budget: Budget) -> Pool { Pool { text: "", budget } }

pub fn Pool.size(self) -> Size { @text.size }

// Whether an offset is in the pool, and not inside a character.
pub spec fn Pool.is_boundary(self, at: Int) -> Bool {
  opaque

  claim if result { 0 <= at <= @text.size }
  claim if at == @text.size { result }

  @text.bytes.is_boundary(at)
}

pub spec fn Pool.holds(self, span: Span) -> Bool {
  span.start <= span.end and @is_boundary(span.start) and @is_boundary(span.end)
}

pub spec fn Pool.bytes_in(self, span: Span) -> [u8] {
  opaque

  if span.start <= span.end <= @text.size { @text.bytes[span.start..span.end] } else { [] }
}

// Adds a piece of text directly after the last one, and returns where it is.
pub fn Pool.add(edit self, piece: Str) -> Span fails OverBudget {
  claim fails == ((old @text).size + piece.size > @budget)
  claim @budget == old @budget
  claim if succeeds { @text.bytes == (old @text).bytes + piece.bytes }
  claim if succeeds {
    result.start == (old @text).size and result.end == @text.size
  }

  claim every at: Size {
    if (old self).is_boundary(at) { @is_boundary(at) }
  }

  claim every span: Span {
    if (old self).holds(span) { @bytes_in(span) == (old self).bytes_in(span) }
  }

  start = @text.size
  if piece.size > @budget - start { fail OverBudget {} }
  @text.add(piece)
  Span { start, end: @text.size }
}

pub fn Pool.get(self, span: Span) -> Str {
  claim result.size == span.size() and result == @bytes_in(span)

  @text.slice(span.start, span.end) else panic("a span is made of whole pieces of this pool")
}

test "a pool can be filled to its last byte, and no further" {
  var pool = Pool.new(4)
  first = pool.add("ab")
  expect pool.add("cde") fails OverBudget {}

  second = pool.add("é")
  expect pool.get(first) == "ab" and pool.get(second) == "é" and pool.size() == 4
}
