// The entities that a document declares, and the limits on expanding them.

import ./faults { Fault, over_budget }
import ../tree/pool { Budget }

// Each entity's replacement text, by its name, with a % in front for a parameter entity. There's no
// way to hold an external one, or to get at a text without `Expansion.enter` counting it.
pub type Entities {
  texts: Map<Text, Text> = Map(),
  is_standalone: Bool,
  // In a standalone document, what only parameter entities declare is only for them to use.
  confined: Set<Text> = Set(),
}

pub fn Entities.new(is_standalone: Bool) -> Entities { Entities { is_standalone } }

// `is_included` says that the declaration is inside a parameter entity.
pub fn Entities.declare(edit self, name: Str, take replacement: Text, is_included: Bool) {
  if not is_included { @confined.swap_remove(name) }

  // XML says that the first declaration of a name is the one that counts.
  if @texts.has(name) { return }
  @texts[name] = replacement
  if is_included and @is_standalone { @confined.add(name) }
}

// Counts the replacement text that has been read. The tree's own limit isn't enough, since
// entities can refer to each other billions of times and still expand to nothing. It's unique,
// so that nothing can be counted against a copy.
pub unique type Expansion {
  pub readonly budget: Budget,
  pub readonly spent: Int = 0,
  open: Set<Int> = Set(),      // The positions in Entities of those being read, outermost first.
  is_parameter: Bool = false,  // Whether the outermost of those is a parameter entity.
}
  claim 0 <= @spent <= @budget
  claim every method { @budget == old @budget and @spent >= old @spent }

pub fn Expansion.new(budget: Budget) -> Expansion { Expansion { budget } }

pub fn Expansion.is_in_entity(self) -> Bool { not @open.is_empty() }

// How many entities are being read.
pub spec fn Expansion.depth(self) -> Int { @open.size }

// How much more replacement text may be read.
pub spec fn Expansion.left(self) -> Int { @budget - @spent }

// Begins to expand the entity that a reference at `at` names, and returns its replacement text.
pub fn Expansion.enter(edit self, entities: Entities, name: Str, at: Size) -> Str fails Fault {
  from entities
  claim if succeeds { @depth() == (old self).depth() + 1 }
  claim if succeeds {
    entities.texts.get(name) == result and @spent == old @spent + result.size
  }

  position = entities.texts.position(name)
    else fail Fault { problem: :undeclared_entity, message: "the entity {name} isn't declared", at }

  if not @is_in_entity() { @is_parameter = name.starts_with("%") }
  if not @is_parameter and entities.confined.has(name) {
    message = "a standalone document has to declare the entity {name} outside any parameter entity"
    fail Fault { problem: :undeclared_entity, message, at }
  }

  if @open.has(position) {
    fail Fault { problem: :recursive_entity, message: "the entity {name} refers to itself", at }
  }

  replacement = entities.texts.value_at(position)
  if replacement.size > @budget - @spent { fail over_budget(at, @budget) }
  @spent += replacement.size
  @open.add(position)
  replacement
}

// Ends the entity that was entered last.
pub fn Expansion.leave(edit self) {
  require not @open.is_empty()
  claim @depth() == (old self).depth() - 1

  @open.swap_remove(@open.key_at(@open.size - 1))
}
