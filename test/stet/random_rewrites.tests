// Compares random rewrites, and their refusals, with the slow model.

import random { Rng }
import ./helpers { roomy, without_declaration }
import ./meaning_model { meaning_of_text }
import ./rewrite_model { Model }
import ./samples { sample }
import ../../writing/edits { Addition, Edit, Element, Replacement, RewriteError }
import ../../xmlfrag { parse }

fn draw_model(edit rng: Rng) -> Model {
  samples = List.filled_by(3, _ => sample(edit rng))
  Model {
    sources: samples.map(made => parse(made.xml, roomy)),
    sizes: samples.map(made => made.last_id + 1),
  }
}

// Returns any edit, whose ids may be a little out of range.
fn Model.draw_edit(self, edit rng: Rng) -> Edit {
  node = rng.below(@sizes[0] + 2) - 1
  source = rng.below(@sizes.size)
  element = Element { source, id: rng.below(@sizes[source] + 1) }
  match rng.below(6) {
    0 => :remove(node)
    1 => :replace(Replacement { node, element })
    2 | 3 => :add(Addition { place: :before(node), element })
    else => :add(Addition { place: :last_in(node), element })
  }
}

fn Model.rewrite(self, limit: Int) -> Text { @sources[0].rewrite(@sources, @edits, limit) }

test "a rewrite writes what lone inserts would, and fits just its own size" (seed: u64) {
  var rng = random.new(seed)
  var model = draw_model(edit rng)
  for _ in 0..rng.below(60) {
    model.edits.insert(rng.below(model.edits.size + 1), model.draw_edit(edit rng))
    while model.refusal() is some(:not_an_element(at) | :bad_place(at) | :conflict(at)) {
      model.edits.remove(at)
    }
  }

  text = model.rewrite(roomy)
  expect without_declaration(text) == model.written(1)
  expect meaning_of_text(text) is not none
  expect model.rewrite(text.size) == text
  expect model.rewrite(each(text.size - 1, rng.below(text.size))) fails :too_large
}

test "a rewrite is refused for the first reason that applies" (seed: u64) {
  var rng = random.new(seed)
  var model = draw_model(edit rng)
  for _ in 0..30 {
    model.edits.insert(rng.below(model.edits.size + 1), model.draw_edit(edit rng))
    expected = model.refusal() else :too_large
    expect model.rewrite(0) fails RewriteError(reason) and reason == expected

    // Some bad edits are kept for a while, to compete with later ones.
    if expected is :not_an_element(at) | :bad_place(at) and rng.below(4) > 0 {
      model.edits.remove(at)
    }
  }
}
