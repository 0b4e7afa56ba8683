// Writes one element away from the ancestors that gave it its namespaces.

import ./output { Output }
import ./plan { Plan }
import ../tree/names { split_name }
import ../tree/rules { is_complete }
import ../tree/scope { Scope }
import ../tree/steps { steps }
import ../tree/tree { Bindings, Tree }

type Writer {
  tree: read Tree,
  plan: read Plan,
  scope: Scope,  // What a reader of the output would take each prefix for, in `tree.namespaces`.
  marks: List<Size> = [],  // The scope's mark for each open element.
  pending: [Size],  // The plan's declarations that haven't been reached yet.
}

// Writes an element at a place where the bindings in `around` are in force.
pub fn write_fragment(edit out: Output, tree: Tree, element: Size, around: Bindings) {
  proved require is_complete(tree) and element < tree.nodes.size

  var scope = Scope.new()
  for prefix, namespace in around {
    // The namespaces that the tree doesn't have can share a number, since no name is in them.
    scope.bind(prefix, tree.namespaces.position(namespace) else tree.namespaces.size)
  }

  plan = Plan.new(tree, element, around)
  var writer = Writer { tree, plan, scope, pending: plan.used }
  for step in steps(tree, element, tree.nodes[element].end) {
    match step {
      :start_tag(id) => writer.start_tag(edit out, id)
      :end_tag(id) => writer.end_tag(edit out, id)
      :leaf(id) => out.leaf(tree.nodes[id].kind, tree.content(id))
    }
  }
}

fn Writer.start_tag(edit self, edit out: Output, id: Size) {
  @marks.push(@scope.mark())
  added = @bind_pending(@tree.declarations_from(id + 1))
  out.start_tag(@prefix(@tree.nodes[id].declaration), split_name(@tree.content(id)).1)
  for index in added {
    out.declaration(@prefix(index), @tree.namespace_name(@tree.namespace_of(index)))
  }

  for attribute in @tree.attributes_of(id) {
    (_, local) = split_name(@tree.pool.get(attribute.name))
    out.attribute(@prefix(attribute.declaration), local, @tree.pool.get(attribute.value))
  }
}

fn Writer.end_tag(edit self, edit out: Output, id: Size) {
  out.end_tag(@prefix(@tree.nodes[id].declaration), split_name(@tree.content(id)).1)
  @scope.restore(@marks.pop() else panic("an end tag follows its start tag"))
}

// Binds the used declarations before `end`, and returns those that weren't already in force. The
// first element gets its ancestors' declarations in this way, and each other one just its own.
fn Writer.bind_pending(edit self, end: Size) -> List<Size> {
  var added = List<Size>()
  while @pending.first() is some(index) and index < end {
    @pending = @pending[1..]
    prefix = @plan.prefix(@tree, index)
    namespace = @tree.namespace_of(index)
    if @scope.get(prefix) != namespace {
      @scope.bind(prefix, namespace)
      added.push(index)
    }
  }

  added
}

// Returns the prefix to write for a name that has this declaration. Every name goes through here,
// so a bug elsewhere stops the call instead of moving a name to another namespace.
fn Writer.prefix(self, declaration: Size?) -> Str {
  index = declaration else return ""
  prefix = @plan.prefix(@tree, index)
  if @scope.get(prefix) != @tree.namespace_of(index) { panic("a name would change its namespace") }
  prefix
}
