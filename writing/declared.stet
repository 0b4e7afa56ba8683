// What a reader of the output would take each prefix for, as a position in a tree's `namespaces`.
// It only knows about the bindings that a plan has, since a place may have any number of others.

import ./around { Around }
import ./model { Namespaces }
import ./plan { Plan }
import ../tree/rules { is_indexed }
import ../tree/scope { Scope }
import ../tree/tree { Tree }

pub type Declared {
  pub readonly tree: read Tree,
  pub readonly plan: read Plan,
  scope: Scope,
  marks: List<Size> = [],  // The scope's mark for each open element.
  pub readonly current: ProofOnly<Namespaces>,
  pub readonly outer: ProofOnly<List<Namespaces>> = proof_only([]),  // What each mark gives back.
}
  claim mirrors(@scope, @scope.mark(), @tree, @plan, @current) and @marks.size == @outer.size
  claim every k, mark in @marks {
    mark <= @scope.mark()
      and mirrors(@scope, mark, @tree, @plan, @outer[k])
      and every earlier in 0..k { @marks[earlier] <= mark }
  }
  claim every method { identical(@tree, old @tree) and identical(@plan, old @plan) }

spec fn mirrors(scope: Scope, mark: Size, tree: Tree, plan: Plan, namespaces: Namespaces) -> Bool {
  every prefix: Text {
    every position in 0..tree.namespaces.size {
      if plan.binds(tree, prefix, position) {
        (scope.get_at(mark, prefix) == position)
          == (namespaces.get(prefix) == tree.namespaces.key_at(position))
      }
    }
  }
}

// Starts at the place that the plan was made for.
pub fn Declared.new(
  tree: Tree,
  plan: Plan,
  around: Around,
  seen: ProofOnly<Namespaces>,
) -> Declared {
  from tree, plan
  proved require is_indexed(tree) and plan.knows_shared(tree, around)
  proved require every prefix: Text { around.get(prefix) == seen.get(prefix) }
  claim never panics
  claim identical(result.tree, tree) and identical(result.plan, plan)
  claim identical(result.current, seen) and result.outer.is_empty()

  var scope = Scope.new()
  for index in plan.shared {
    // The scope has only what's so at the place, and has each shared declaration so far.
    invariant every prefix: Text {
      if scope.get_at(scope.mark(), prefix) is some(position) {
        position < tree.namespaces.size and around.get(prefix) == tree.namespaces.key_at(position)
      }
    }

    invariant every each in plan.shared {
      _rest.has(each) or scope.get_at(scope.mark(), plan.prefix_for(tree, each)) is not none
    }

    scope.bind(plan.prefix(tree, index), tree.namespace_of(index))
  }

  prove every position in 0..tree.namespaces.size {
    every other in 0..tree.namespaces.size {
      other == position or tree.namespaces.key_at(other) != tree.namespaces.key_at(position)
    }
  }

  Declared { tree, plan, scope, current: seen }
}

pub fn Declared.stands_for(self, prefix: Str, namespace: Size) -> Bool {
  proved require namespace < @tree.namespaces.size and @plan.binds(@tree, prefix, namespace)
  claim result == (@current.get(prefix) == @tree.namespaces.key_at(namespace))

  @scope.get(prefix) == namespace
}

pub fn Declared.start_element(edit self) {
  claim identical(@outer, old @outer + [old @current]) and identical(@current, old @current)

  @marks.push(@scope.mark())
  @outer = proof_only(@outer + [@current])
}

pub fn Declared.bind(edit self, prefix: Str, namespace: Size) {
  proved require namespace < @tree.namespaces.size
  claim identical(@current, (old @current).with_entry(prefix, @tree.namespaces.key_at(namespace)))
  claim identical(@outer, old @outer)

  proof keys_differ(@tree.namespaces, namespace)
  @scope.bind(prefix, namespace)
  @current = proof_only(@current.with_entry(prefix, @tree.namespaces.key_at(namespace)))
}

pub fn Declared.end_element(edit self) {
  proved require not @outer.is_empty()
  claim never panics
  claim identical(old @outer, @outer + [@current])

  @scope.restore(@marks.pop() else panic("an end tag follows its start tag"))
  @current = proof_only(@outer[@outer.size - 1])
  @outer = proof_only(@outer[..@outer.size - 1])
}

proof fn keys_differ(names: Set<Text>, position: Size) {
  require position < names.size
  claim every other in 0..names.size {
    other == position or names.key_at(other) != names.key_at(position)
  }
}
