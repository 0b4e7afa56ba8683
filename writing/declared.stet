// What a reader of the output would take each prefix for, as a position in a tree's `namespaces`.

import ./model { Namespaces }
import ../tree/scope { Scope }
import ../tree/tree { Bindings }

pub type Declared {
  pub readonly names: read Set<Text>,
  scope: Scope,
  marks: List<Size> = [],  // The scope's mark for each open element.
  pub readonly current: ProofOnly<Namespaces>,
  pub readonly outer: ProofOnly<List<Namespaces>> = proof_only([]),  // What each mark gives back.
}
  claim mirrors(@scope, @scope.mark(), @names, @current) and @marks.size == @outer.size
  claim every k, mark in @marks {
    mark <= @scope.mark()
      and mirrors(@scope, mark, @names, @outer[k])
      and every earlier in 0..k { @marks[earlier] <= mark }
  }
  claim every method { identical(@names, old @names) }

spec fn mirrors(scope: Scope, mark: Size, names: Set<Text>, namespaces: Namespaces) -> Bool {
  every prefix: Text {
    every position in 0..names.size {
      (scope.get_at(mark, prefix) == position) == (namespaces.get(prefix) == names.key_at(position))
    }
  }
}

// Starts at a place where the bindings in `around` are in force.
pub fn Declared.new(names: Set<Text>, around: Bindings, seen: ProofOnly<Namespaces>) -> Declared {
  proved require every prefix: Text { around.get(prefix) == seen.get(prefix) }
  claim never panics
  claim identical(result.names, names)
    and identical(result.current, seen)
    and result.outer.is_empty()

  var scope = Scope.new()
  for prefix, namespace in around {
    invariant every each: Text {
      scope.get_at(scope.mark(), each)
        == if around.get(each) is some(name) and not _rest.has(each) {
          names.position(name) else names.size
        } else {
          none
        }
    }

    // The namespaces that the tree doesn't have can share a number, since no name is in them.
    scope.bind(prefix, names.position(namespace) else names.size)
  }

  Declared { names, scope, current: seen }
}

pub fn Declared.stands_for(self, prefix: Str, namespace: Size) -> Bool {
  proved require namespace < @names.size
  claim result == (@current.get(prefix) == @names.key_at(namespace))

  @scope.get(prefix) == namespace
}

pub fn Declared.start_element(edit self) {
  claim identical(@outer, old @outer + [old @current]) and identical(@current, old @current)

  @marks.push(@scope.mark())
  @outer = proof_only(@outer + [@current])
}

pub fn Declared.bind(edit self, prefix: Str, namespace: Size) {
  proved require namespace < @names.size
  claim identical(@current, (old @current).with_entry(prefix, @names.key_at(namespace)))
  claim identical(@outer, old @outer)

  proof keys_differ(@names, namespace)
  @scope.bind(prefix, namespace)
  @current = proof_only(@current.with_entry(prefix, @names.key_at(namespace)))
}

pub fn Declared.end_element(edit self) {
  proved require not @outer.is_empty()
  claim never panics
  claim identical(old @outer, @outer + [@current])

  @scope.restore(@marks.pop() else panic("an end tag follows its start tag"))
  @current = proof_only(@outer[@outer.size - 1])
  @outer = proof_only(@outer[..@outer.size - 1])
}

proof fn keys_differ(names: Set<Text>, position: Size) {
  require position < names.size
  claim every other in 0..names.size {
    other == position or names.key_at(other) != names.key_at(position)
  }
}
