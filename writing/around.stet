// What the prefixes stand for at the place that an element moves to. They're looked up one at a
// time, so a move costs the same however many ancestors and declarations surround its place.

import ../tree/prefixes { Prefixes }
import ../tree/rules { declared_namespace, is_complete, namespace_at }
import ../tree/tree { Tree }

// A place that's directly inside `parent`.
pub type Around { pub readonly tree: read Tree, prefixes: read Prefixes, pub readonly parent: Size }
  claim is_complete(@tree) and @prefixes.agrees(@tree, @tree.nodes.size)
  claim @parent < @tree.nodes.size

pub fn Around.new(tree: Tree, prefixes: Prefixes, parent: Size) -> Around {
  proved require is_complete(tree) and prefixes.agrees(tree, tree.nodes.size)
  proved require parent < tree.nodes.size

  Around { tree, prefixes, parent }
}

pub spec fn Around.get(self, prefix: Str) -> Str? { namespace_at(@tree, @parent, prefix) }

pub fn Around.has(self, prefix: Str) -> Bool {
  claim never panics
  claim result == (@get(prefix) is not none)

  @prefixes.get(@parent, prefix) is not none
}

// Whether a declaration of `source` says what's already so here.
pub fn Around.shares(self, source: Tree, index: Size) -> Bool {
  proved require is_complete(source) and index < source.declarations.size
  claim never panics
  claim result == (@get(source.declarations[index].prefix) == declared_namespace(source, index))

  declaration = source.declarations[index]
  @prefixes.resolve(@tree, @parent, declaration.prefix)
    == source.namespace_name(declaration.namespace)
}
