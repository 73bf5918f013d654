// Searches and looks things up in a tile's long lists, a vector at a time.

import masks

// Returns the positions of the items that pass a test, in order.
pub inline fn positions<T: Plain>(items: [T], passes: fn(T) -> Bool) -> List<u32> {
  whole = items.size / 64
  var found = List.filled(whole + 1, u64(0)), total = 0
  for i in 0..whole {
    block = items[64 * i..64 * i + 64]
    found[i] = masks.bitmask_x64(k => passes(block[k]))
  }

  for k, item in items[64 * whole..] { found[whole] |= u64(Int(passes(item))) << k }
  for mask in found { total += mask.count_ones() }
  set_bits(found, total)
}

// A loop that stopped at each mask's last bit would be mispredicted every time. So this writes a
// batch of positions whether or not there are so many, and the next mask's overwrite the extra.
simd fn set_bits(found: [u64], total: Size) -> List<u32> {
  var places = List.filled(total + batch, u32(0)), count = 0
  for i, all in found {
    var mask = all, at = count
    first = u32(64 * i)
    count += mask.count_ones()
    while at < count {
      edit room = places[at..at + batch]
      for k in 0..batch {
        room[k] = first +% u32(mask.trailing_zeros())
        mask = masks.clear_first_set_bit(mask)
      }

      at += batch
    }
  }

  places.truncate(total)
  places
}

const batch = 8

// This is one instruction, in a function that calls `simd.enable_gathers`.
pub inline fn gather(items: [u32], indexes: [u32; 16]) -> [u32; 16] {
  var found = [u32(0); 16]
  for k in 0..16 { found[k] = items[indexes[k]] }
  found
}

// A counting sort. `blank` can be any item.
pub inline fn highest_first<T: Plain>(items: [T], blank: T, level_of: fn(T) -> u8) -> List<T> {
  var places = [0; 256], total = 0
  for item in items { places[level_of(item)] += 1 }
  for level in reverse 0..256 { total += replace(edit places[level], total) }

  var sorted = List.filled(items.size, blank)
  for item in items {
    level = level_of(item)
    place = places[level]
    places[level] = place + 1
    sorted[place] = item
  }

  sorted
}
