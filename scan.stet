// Searches and looks things up in a tile's long lists, a vector at a time.

import masks

// Returns the positions of the items that pass a test, in order.
pub inline fn positions<T: Plain>(items: [T], passes: fn(T) -> Bool) -> List<u32> {
  claim is_rising(result)
  claim every at in result { at < items.size and passes(items[at]) }
  claim every at, item in items {
    if passes(item) { result.has(u32(at)) }
  }

  block_count = items.size / 64
  var found = List.filled(block_count + 1, u64(0))
  for i in 0..block_count {
    invariant every at in 0..64 * i { is_set(found, at) == passes(items[at]) }

    block = items[64 * i..64 * i + 64]
    found[i] = masks.bitmask_x64(k => passes(block[k]))
  }

  var last: u64 = 0
  for k, item in items[64 * block_count..] {
    invariant every bit in 0..64 {
      has_bit(last, bit) == (bit < k and passes(items[64 * block_count + bit]))
    }

    last |= u64(Int(passes(item))) << k
  }

  found[block_count] = last

  set_bits(found)
}

pub spec fn is_rising(numbers: [Int]) -> Bool {
  every j in 0..numbers.size {
    every i in 0..j { numbers[i] < numbers[j] }
  }
}

pub spec fn has_bit(mask: u64, bit: Int) -> Bool { 0 <= bit < 64 and (mask >> bit) & 1 == 1 }

pub spec fn is_set(found: [u64], at: Int) -> Bool {
  0 <= at < 64 * found.size and has_bit(found[at / 64], at % 64)
}

// The positions of one mask's bits, counting from `first`.
spec fn bits_of(mask: u64, first: Int) -> [Int] {
  decreases mask
  claim result.size == mask.count_ones()
  claim is_rising(result)
  claim every at in result { has_bit(mask, at - first) }
  claim every bit in 0..64 {
    if has_bit(mask, bit) { result.has(first + bit) }
  }

  if mask == 0 { return [] }
  [first + mask.trailing_zeros()] + bits_of(masks.clear_first_set_bit(mask), first)
}

// The same for the first `count` masks.
spec fn all_bits_of(found: [u64], count: Int) -> [Int] {
  require 0 <= count <= found.size
  claim result.size == found[..count].sum(mask => mask.count_ones())
  claim is_rising(result)
  claim every at in result { at < 64 * count and is_set(found, at) }
  claim every at in 0..64 * count {
    if is_set(found, at) { result.has(at) }
  }

  if count == 0 { return [] }
  all_bits_of(found, count - 1) + bits_of(found[count - 1], 64 * (count - 1))
}

// Returns the positions of the bits that are set, counting 64 for each mask.
//
// A loop that stopped at each mask's last bit would be mispredicted every time. So this writes a
// batch of positions whether or not there are so many, and the next mask's overwrite the extra.
pub simd fn set_bits(found: [u64]) -> List<u32> {
  require found.size < 1 << 26
  claim is_rising(result)
  claim every at in result { is_set(found, at) }
  claim every at in 0..64 * found.size {
    if is_set(found, at) { result.has(u32(at)) }
  }

  total = found.sum(mask => mask.count_ones())
  var slots = List.filled(total + batch, u32(0)), count = 0
  for i, all in found {
    invariant slots.size == total + batch and 0 <= count <= total
    invariant slots[..count] == all_bits_of(found, i)

    var mask = all, at = count
    first = u32(64 * i)
    count += mask.count_ones()
    spec wanted = all_bits_of(found, i + 1)
    prove wanted == all_bits_of(found, i) + bits_of(all, first)
    prove count == wanted.size <= total
    while at < count {
      invariant slots.size == total + batch and at >= 0
      invariant every j in 0..min(at, count) { slots[j] == wanted[j] }
      invariant bits_of(mask, first) == wanted[min(at, count)..]

      edit room = slots[at..at + batch]
      for k in 0..batch {
        invariant every j in 0..min(k, count - at) { room[j] == wanted[at + j] }
        invariant bits_of(mask, first) == wanted[min(at + k, count)..]

        room[k] = first + u32(mask.trailing_zeros())
        mask = masks.clear_first_set_bit(mask)
      }

      at += batch
    }
  }

  slots.truncate(total)
  slots
}

const batch = 8

// This is one instruction for each vector, in a function that calls `simd.enable_gathers`.
pub inline fn gather<n>(items: [u32], indexes: [u32; n]) -> [u32; n] {
  claim every k in 0..n { indexes[k] < items.size and result[k] == items[indexes[k]] }

  var found = [u32(0); n]
  for k in 0..n { found[k] = items[indexes[k]] }
  found
}
