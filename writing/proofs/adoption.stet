// The terms for the proof that each name is offered the envelope's prefix for its namespace.

part of adoption

// Whether each adopter so far has the offer that it should.
spec fn Adoption.has_offers(self, tree: Tree, envelope: Tree, parent: Size) -> Bool {
  every namespace, offer in @offers {
    namespace < tree.namespaces.size
      and offered_prefix(envelope, parent, tree.namespace_name(namespace)) == offer.prefix
      and is_in_force(envelope, parent, offer.declaration)
      and envelope.declarations[offer.declaration].prefix == offer.prefix
  }
    and every index in @adopters {
      index < tree.declarations.size and @offers.has(tree.declarations[index].namespace)
    }
}
