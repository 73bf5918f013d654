// Searches and looks things up in a tile's long lists, a vector at a time.

import masks

// Returns the positions of the items that pass a test, in order.
pub inline fn positions<T: Plain>(items: [T], passes: fn(T) -> Bool) -> List<u32> {
  whole = items.size / 64
  var found = List.filled(whole + 1, u64(0))
  for i in 0..whole {
    block = items[64 * i..64 * i + 64]
    found[i] = masks.bitmask_x64(k => passes(block[k]))
  }

  for k, item in items[64 * whole..] { found[whole] |= u64(Int(passes(item))) << k }
  set_bits(found)
}

// Returns the positions of the bits that are set, counting 64 for each mask.
//
// A loop that stopped at each mask's last bit would be mispredicted every time. So this writes a
// batch of positions whether or not there are so many, and the next mask's overwrite the extra.
pub simd fn set_bits(found: [u64]) -> List<u32> {
  require found.size < 1 << 26

  total = found.sum(mask => mask.count_ones())
  var places = List.filled(total + batch, u32(0)), count = 0
  for i, all in found {
    var mask = all, at = count
    first = u32(64 * i)
    count += mask.count_ones()
    while at < count {
      edit room = places[at..at + batch]
      for k in 0..batch {
        room[k] = first + u32(mask.trailing_zeros())
        mask = masks.clear_first_set_bit(mask)
      }

      at += batch
    }
  }

  places.truncate(total)
  places
}

const batch = 8

// This is one instruction for each vector, in a function that calls `simd.enable_gathers`.
pub inline fn gather<n>(items: [u32], indexes: [u32; n]) -> [u32; n] {
  var found = [u32(0); n]
  for k in 0..n { found[k] = items[indexes[k]] }
  found
}
