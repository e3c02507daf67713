// Inputs that both the scripts and the tests use. A script can't import a .tests file.

import random { Rng }

// Returns the order that this seed's shuffle turns into the wanted one. welzl.tests checks that the
// search really does shuffle in this way.
pub fn arranged_against<Item: Plain>(seed: i128, wanted: [Item]) -> List<Item> {
  var order = List.filled_by(wanted.size, i => i), rng = random.new(seed)
  rng.shuffle(edit order)

  var items = copy wanted
  for i, at in order { items[at] = wanted[i] }
  items
}

// The positions lie just inside the unit sphere, so that any of them might be on the boundary.
pub fn shell<n>(count: Size, thickness: F64) -> List<[F64; n]> {
  var rng = random.new(1)
  List.filled_by(count, _ => draw_from_shell<n>(edit rng, thickness))
}

pub fn draw_from_shell<n>(edit rng: Rng, thickness: F64) -> [F64; n] {
  var position = [0.0; n]
  for edit x in position { x = rng.normal() }
  length = position.sum(x => x * x).sqrt() * (1.0 + thickness * rng.float())
  for edit x in position { x /= length }
  position
}
