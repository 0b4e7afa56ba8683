// A finished tree, with the index of its prefixes. Whoever has one knows that the two agree.

import ./prefixes { Prefixes }
import ./rules { is_complete }
import ./tree { Tree }

pub type IndexedTree { pub readonly tree: Tree, pub readonly prefixes: Prefixes }
  claim is_complete(@tree) and @prefixes.agrees(@tree, @tree.nodes.size)

pub fn IndexedTree.new(take tree: Tree) -> IndexedTree {
  proved require is_complete(tree)
  claim never panics
  claim identical(result.tree, old tree)

  prefixes = Prefixes.new(tree)
  IndexedTree { tree, prefixes }
}
