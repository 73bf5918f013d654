// Collects the crossing regions that one stripe needs.

import ./regions { RegionCount, Regions }
import ./scan { has_bit, is_set }

// The crossing regions that hold some pieces, with a bit for each region.
pub type Ancestors { pub readonly members: List<u32>, bits: List<u64>, counts_before: List<Int> }
  where counts_before.size == bits.size and members.size <= 1 << 31
  claim every region in 0..64 * @bits.size {
    if is_set(@bits, region) {
      is_ranked(@members, @counts_before[region / 64], @bits[region / 64], region)
    }
  }

pub spec fn Ancestors.has(self, region: Int) -> Bool { is_set(@bits, region) }

spec fn bits_below(mask: u64, bit: Int) -> u64 {
  require 0 <= bit <= 64

  if bit == 64 { mask } else { mask & ((u64(1) << bit) - 1) }
}

// Whether counting the bits before a region's finds it in `members`.
spec fn is_ranked(members: [u32], count_before: Int, mask: u64, region: Int) -> Bool {
  require region >= 0

  count_before >= 0
    and members.get(count_before + bits_below(mask, region % 64).count_ones()) is some(member)
    and member == region
}

inline fn set(edit bits: [u64], region: u32) {
  require region / 64 < bits.size
  claim every other in 0..64 * bits.size {
    is_set(bits, other) == (other == region or is_set(old bits, other))
  }

  claim if is_set(old bits, region) { bits[region / 64] == (old bits)[region / 64] }
  claim every word in 0..region / 64 { bits[word] == (old bits)[word] }
  claim every bit in 0..region % 64 + 1 {
    bits_below(bits[region / 64], bit) == bits_below((old bits)[region / 64], bit)
  }

  bits[region / 64] |= u64(1) << (region % 64)
}

internal fn Ancestors.new(pieces: [[u32]], crossing: Regions) -> Ancestors {
  proved require crossing.is_tree(), crossing.count() <= 1 << 31
  proved require every of_tile in pieces {
    every region in of_tile { region < crossing.count() }
  }

  claim every of_tile in pieces {
    every region in of_tile { result.has(region) }
  }

  claim every region in result.members {
    region < crossing.count() and result.has(crossing.parents[region])
  }

  var bits = List.filled(crossing.count().ceil_div(64), u64(0))
  spec size = bits.size
  for tile, of_tile in pieces {
    invariant bits.size == size
    invariant every region in crossing.count()..64 * size { not is_set(bits, region) }
    invariant every done in 0..tile {
      every region in pieces[done] { is_set(bits, region) }
    }

    for piece, region in of_tile {
      invariant bits.size == size
      invariant every other in crossing.count()..64 * size { not is_set(bits, other) }
      invariant every done in 0..tile {
        every other in pieces[done] { is_set(bits, other) }
      }

      invariant every done in 0..piece { is_set(bits, of_tile[done]) }

      set(edit bits, region)
    }
  }

  // Parents come later, so one pass reaches them all.
  spec first_bits = bits
  var members = List<u32>(), counts_before = List.filled(bits.size, 0)
  for word in 0..bits.size {
    invariant bits.size == size and counts_before.size == size and members.size <= 64 * word
    invariant is_collected(crossing, first_bits, bits, members)
    invariant every region in 0..64 * word {
      if is_set(bits, region) {
        is_ranked(members, counts_before[region / 64], bits[region / 64], region)
      }
    }

    counts_before[word] = members.size
    var done: u64 = 0
    spec var next = 0
    while bits[word] != done {
      decreases 64 - next
      invariant bits.size == size and 0 <= next <= 64 and done == bits_below(bits[word], next)
      invariant members.size == counts_before[word] + done.count_ones() <= 64 * word + next
      invariant is_collected(crossing, first_bits, bits, members)
      invariant every region in 0..64 * word + next {
        if is_set(bits, region) {
          is_ranked(members, counts_before[region / 64], bits[region / 64], region)
        }
      }

      bit = (bits[word] ^ done).trailing_zeros()
      proof next_bit(bits[word], next)
      spec (earlier_bits, earlier_members) = (bits, members)
      prove is_set(bits, 64 * word + bit)
      done |= u64(1) << bit
      members.push(u32(64 * word + bit))
      parent = crossing.parents[64 * word + bit]
      prove parent >= 64 * word + bit
      set(edit bits, parent)
      prove bits[word] == earlier_bits[word] or (parent / 64 == word and parent % 64 > bit)
      prove every below in 0..bit + 2 {
        bits_below(bits[word], below) == bits_below(earlier_bits[word], below)
      }

      prove every region in 0..64 * word + bit + 1 {
        if is_set(bits, region) {
          is_ranked(members, counts_before[region / 64], bits[region / 64], region)
        }
      } by {
        if region < 64 * word + next {
          prove is_ranked(
            earlier_members,
            counts_before[region / 64],
            earlier_bits[region / 64],
            region,
          )
        } else {
          prove region == 64 * word + bit
        }
      }

      spec next = bit + 1
    }

    prove every bit in next..64 { not has_bit(bits[word], bit) }
  }

  Ancestors { members, bits, counts_before }
}

// No region has lost its bit, and each member's parent has one.
spec fn is_collected(crossing: Regions, first_bits: [u64], bits: [u64], members: [u32]) -> Bool {
  (every region in 0..64 * bits.size {
    if is_set(first_bits, region) { is_set(bits, region) }
  })
    and (every region in crossing.count()..64 * bits.size { not is_set(bits, region) })
    and every region in members {
      region < crossing.count() and is_set(bits, crossing.parents[region])
    }
}

// How to find the next bit of a mask, given the ones below it.
proof fn next_bit(mask: u64, from: Int) {
  require 0 <= from <= 64, bits_below(mask, from) != mask

  spec done = bits_below(mask, from)
  spec bit = (mask ^ done).trailing_zeros()
  claim from <= bit < 64 and has_bit(mask, bit)
  claim every skipped in from..bit { not has_bit(mask, skipped) }
  claim bits_below(mask, bit) == done and bits_below(mask, bit + 1) == done | (u64(1) << bit)
  claim (done | (u64(1) << bit)).count_ones() == done.count_ones() + 1
}

// Returns a region's position in `members`.
inline fn Ancestors.rank(self, region: u32) -> Int {
  proved require @has(region)
  claim 0 <= result < @members.size and @members[result] == region

  @counts_before[region / 64] + (@bits[region / 64] & ((u64(1) << (region % 64)) - 1)).count_ones()
}

// Returns a region's number, if the members come after `first` other regions.
internal inline fn Ancestors.number(self, region: u32, first: RegionCount) -> u32 {
  proved require @has(region)
  claim @is_number(result, region, first)

  u32(first + @rank(region))
}

pub spec fn Ancestors.is_number(self, number: Int, region: u32, first: Int) -> Bool {
  first <= number < first + @members.size and @members[number - first] == region
}
