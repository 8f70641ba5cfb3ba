// The cyclic shift itself, which knows nothing of dates.

// Moves the first name to the bottom, `positions` times over.
pub fn rotated(names: [Text], positions: Size) -> List<Text> {
  require not names.is_empty()

  claim is_rotated(result, names, positions)
  claim is_permutation(result, names)

  top = positions % names.size
  names[top..] + names[..top]
}

// Whether each name in `order` stands `positions` places higher than it does in `base`, going round
// from the top to the bottom.
pub spec fn is_rotated(order: [Text], base: [Text], positions: Int) -> Bool {
  order.size == base.size and every place in 0..base.size {
    order[place] == base[(place + positions).floor_mod(base.size)]
  }
}
