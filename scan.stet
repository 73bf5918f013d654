// Searches and looks things up in a tile's long lists, a vector at a time.

import masks

// Returns the positions of the items that pass a test, in order.
pub inline fn positions<T: Plain>(items: [T], passes: fn(T) -> Bool) -> List<u32> {
  whole = items.size / 64
  var found = List.filled(whole + 1, u64(0))
  for i in 0..whole {
    block = items[64 * i..64 * i + 64]
    found[i] = masks.bitmask_x64(k => passes(block[k]))
  }

  for k, item in items[64 * whole..] { found[whole] |= u64(Int(passes(item))) << k }
  set_bits(found)
}

// Returns the positions of the bits that are set, counting 64 for each mask.
//
// A loop that stopped at each mask's last bit would be mispredicted every time. So this writes a
// batch of positions whether or not there are so many, and the next mask's overwrite the extra.
pub simd fn set_bits(found: [u64]) -> List<u32> {
  require found.size < 1 << 26

  total = found.sum(mask => mask.count_ones())
  var places = List.filled(total + batch, u32(0)), count = 0
  for i, all in found {
    var mask = all, at = count
    first = u32(64 * i)
    count += mask.count_ones()
    while at < count {
      edit room = places[at..at + batch]
      for k in 0..batch {
        room[k] = first + u32(mask.trailing_zeros())
        mask = masks.clear_first_set_bit(mask)
      }

      at += batch
    }
  }

  places.truncate(total)
  places
}

const batch = 8

// This is one instruction, in a function that calls `simd.enable_gathers`.
pub inline fn gather(items: [u32], indexes: [u32; 16]) -> [u32; 16] {
  var found = [u32(0); 16]
  for k in 0..16 { found[k] = items[indexes[k]] }
  found
}

// A counting sort. `blank` can be any item.
pub inline fn highest_first<T: Plain>(items: [T], blank: T, level_of: fn(T) -> u8) -> List<T> {
  var counts = [0; 256]
  for item in items { counts[level_of(item)] += 1 }

  var sorted = List.filled(items.size, blank), places = starts_from_highest(counts)
  for item in items {
    level = level_of(item)
    place = places[level]
    places[level] = place + 1
    sorted[place] = item
  }

  sorted
}

// Returns where each level's items start in such a sort, given how many it has.
pub fn starts_from_highest(counts: [Int; 256]) -> [Int; 256] {
  var starts = [0; 256], total = 0
  for level in reverse 0..256 {
    starts[level] = total
    total += counts[level]
  }

  starts
}
