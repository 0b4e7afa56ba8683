// What each prefix stands for at one place in a document. A lookup takes the same time however
// many declarations surround that place.

// `hidden` is what the prefix stood for before this binding.
type Binding { prefix: Text, value: Size, hidden: Size? }

pub type Scope { bindings: List<Binding> = [], innermost: Map<Text, Size> = Map() }
  claim every prefix: Text { @innermost.get(prefix) == lookup(@bindings, prefix) }
  claim every i, binding in @bindings { binding.hidden == lookup(@bindings[..i], binding.prefix) }

// The rule of XML's namespaces: of the bindings that are still open, the last for a prefix wins.
spec fn lookup(bindings: [Binding], prefix: Str) -> Size? {
  last = bindings.last() else return none
  if last.prefix == prefix { last.value } else { lookup(bindings[..bindings.size - 1], prefix) }
}

pub fn Scope.new() -> Scope {
  claim result.bindings.is_empty()
  claim every mark: Size {
    every prefix: Text { result.get_at(mark, prefix) is none }
  }

  Scope {}
}

pub fn Scope.get(self, prefix: Str) -> Size? {
  claim result == lookup(@bindings, prefix)
  claim result == @get_at(@mark(), prefix)

  @innermost.get(prefix)
}

// What a prefix stood for when the scope had this mark.
pub spec fn Scope.get_at(self, mark: Size, prefix: Str) -> Size? {
  opaque

  if mark <= @bindings.size { lookup(@bindings[..mark], prefix) } else { none }
}

// Returns a mark to pass to `restore` when the element that's about to begin has ended.
pub fn Scope.mark(self) -> Size { @bindings.size }

pub fn Scope.bind(edit self, prefix: Str, value: Size) {
  claim @get(prefix) == value
  claim every other: Text { other == prefix or @get(other) == (old self).get(other) }
  claim @mark() == (old self).mark() + 1 and @bindings[..@mark() - 1] == old @bindings
  claim every mark: Size {
    every any_prefix: Text {
      @get_at(mark, any_prefix)
        == if mark != @mark() {
          (old self).get_at(mark, any_prefix)
        } else if any_prefix == prefix {
          value
        } else {
          (old self).get_at(mark - 1, any_prefix)
        }
    }
  }

  @bindings.push(Binding { prefix, value, hidden: @innermost.get(prefix) })
  @innermost[prefix] = value
}

// Undoes the bindings that were made since `mark`.
pub fn Scope.restore(edit self, mark: Size) {
  require mark <= @bindings.size
  claim @bindings == (old @bindings)[..mark]
  claim every earlier: Size {
    every prefix: Text {
      @get_at(earlier, prefix)
        == if earlier <= mark { (old self).get_at(earlier, prefix) } else { none }
    }
  }

  while @bindings.size > mark { @unbind_last() }
}

fn Scope.unbind_last(edit self) {
  require not @bindings.is_empty()
  claim @bindings == (old @bindings)[..(old @bindings).size - 1]

  last = @bindings.remove(@bindings.size - 1)
  match last.hidden {
    some(value) => @innermost[last.prefix] = value
    none => @innermost.swap_remove(last.prefix)
  }
}

test "an inner binding hides an outer one until it's undone" {
  var scope = Scope.new()
  scope.bind("a", 1)
  mark = scope.mark()
  scope.bind("a", 2)
  scope.bind("b", 3)
  expect scope.get("a") == 2 and scope.get("b") == 3 and scope.get("") is none

  scope.restore(mark)
  expect scope.get("a") == 1 and scope.get("b") is none
}
