// Finds the position of each key in a list that has none twice.

pub spec fn is_index<K: Key + Owned + Copy>(positions: Map<K, Size>, keys: [K]) -> Bool {
  (every at, key in keys { positions.get(key) == at })
    and (every key, at in positions { at < keys.size and keys[at] == key })
}

// The first key that came earlier too.
pub data Repeated { at: Size }

pub fn index<K: Key + Owned + Copy>(keys: [K]) -> Map<K, Size> fails Repeated {
  claim succeeds == keys.all_distinct(key => key)
  claim if succeeds { is_index(result, keys) }

  var positions = Map<K, Size>()
  for at, key in keys {
    invariant is_index(positions, keys[..at])

    if positions.has(key) { fail Repeated { at } }
    positions[key] = at
  }

  positions
}
