// Makes the forests, lists and descriptions on which the package is compared with the model.
import random
import tristate { Description, Mark }
import ./model { Model }

// Returns a forest of about forty nodes, with nothing checked, and about half its leaves listed.
pub fn random_forest(edit rng: random.Rng) -> Model {
  var model = Model.new([none, none, none])
  while model.parents.size < 40 {
    node = rng.below(model.parents.size)
    if model.is_leaf(node) { _ = model.load(node, 1 + rng.below(7)) }
  }

  model.listed.extend(model.nodes().filter(_ => rng.below(2) == 0))
  model
}

// Returns most of a node's children, shuffled with some other ids. Those may be new, may have left
// earlier, or now and then may be in the tree already.
pub fn random_children(edit rng: random.Rng, model: Model, parent: Int?) -> List<Int> {
  if parent is not none and rng.below(8) == 0 { return [] }
  var ids = model.children(parent).filter(_ => rng.below(5) > 0)
  for _ in 0..rng.below(5) {
    id = rng.below(60)
    if not model.nodes().has(id) or rng.below(8) == 0 { ids.push(id) }
  }

  rng.shuffle(edit ids)
  ids
}

// Returns every forest of this size in which parents come before their children.
pub fn all_shapes(size: Int) -> List<List<Int?>> {
  if size == 0 { return [[]] }
  var shapes = List<List<Int?>>()
  for smaller in all_shapes(size - 1) {
    shapes.push(smaller + [none])
    for parent in 0..size - 1 { shapes.push(smaller + [some(parent)]) }
  }

  shapes
}

pub fn all_descriptions(size: Int) -> List<Description<Int>> {
  if size == 0 { return [Map()] }
  var descriptions = all_descriptions(size - 1)
  for smaller in all_descriptions(size - 1) {
    for mark in Mark.all {
      var description = smaller
      description[size - 1] = mark
      descriptions.push(description)
    }
  }

  descriptions
}
