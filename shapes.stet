// The areas and elongations of a tile's whole regions.

import cpu/simd512
import ./moments { Tally, TileMoments }
import ./nesting { Nesting }
import ./scan

// A region of fewer pixels than this is small. In a grainy picture, nine in ten are.
pub const least_large_area = 16

// A small region's shape takes three bytes, and its elongation is worked out when it's asked for.
pub type Shapes {
  small_areas: List<u8>,  // For each whole region. A large one has 0.
  details: List<u16>,  // A small region's spread, or a large one's place in the lists below.
  pub readonly large: List<u16>,  // The large regions, in order.
  pub readonly large_areas: List<u32>,
  pub readonly large_elongations: List<F64>,
}
  where details.size == small_areas.size
    and large.size <= 1 << 16
    and large_areas.size == large.size
    and large_elongations.size == large.size
  claim every area in @small_areas { area < least_large_area }
  claim scan.is_rising(@large)
  claim every place, region in @large {
    region < @details.size and @small_areas[region] == 0 and @details[region] == place
  }

  claim every region, area in @small_areas {
    if area == 0 {
      @details[region] < @large.size and @large[@details[region]] == region
    }
  }

// How many whole regions the tile has.
pub spec fn Shapes.count(self) -> Int { @details.size }

pub spec fn Shapes.is_small(self, region: Int) -> Bool {
  claim if result {
    0 <= region < @count() and @small_areas[region] < least_large_area
  }

  0 <= region < @count() and @small_areas[region] > 0
}

pub spec fn Shapes.area_of(self, region: Int) -> Int {
  require 0 <= region < @count()

  if @is_small(region) { @small_areas[region] } else { @large_areas[@details[region]] }
}

pub spec fn Shapes.elongation_of(self, region: Int) -> F64 {
  require 0 <= region < @count()

  if not @is_small(region) { return @large_elongations[@details[region]] }
  small_elongation(@small_areas[region], @details[region])
}

// A piece's moments cover its own pixels and the whole regions inside it, but no other piece.
pub data TileShapes { whole: Shapes, pieces: List<TileMoments> }

// Adds each pixel to its region, and then each whole region to its parent.
pub simd fn TileShapes.new(tile: Nesting) -> TileShapes {
  claim terminates
  claim result.whole.count() == tile.whole_count and result.pieces.size == tile.piece_count()

  var tallies = List.filled(tile.parents.size, Tally.empty()), spills = List<Spill>()
  for y in 0..tile.frame.height {
    tile.prefetch_below(y)
    tally_row(tile.region_of.chunk(y, tile.frame.width), u8(y), edit tallies, edit spills)
  }

  for child, parent in tile.parents[..tile.whole_count] {
    add(edit tallies, edit spills, parent, tallies[child])
  }

  var small_areas = List.filled(tile.whole_count, u8(0))
  var details = List.filled(tile.whole_count, u16(0))
  has_spilled = around_spills(tile, spills)
  describe_small(tallies[..tile.whole_count], has_spilled, edit small_areas, edit details)
  large = scan.positions(small_areas, area => area == 0).map(region => u16(region))
  for place, region in large {
    invariant every earlier in 0..place { details[large[earlier]] == earlier }

    details[region] = u16(place)
  }

  // What was spilled still has to reach the regions around it.
  var sums = List.filled(large.size + tile.piece_count(), TileMoments {})
  for spill in spills {
    sums[place_of(spill.region, details, large.size)].add(TileMoments(spill.tally))
  }

  for place, region in large {
    spilled = sums[place]
    sums[place_of(tile.parents[region], details, large.size)].add(spilled)
    sums[place].add(TileMoments(tallies[region]))
  }

  var pieces = sums.split_off(large.size)
  for i, edit piece in pieces { piece.add(TileMoments(tallies[tile.whole_count + i])) }
  large_areas = sums.map(sum => sum.area)
  large_elongations = sums.map(sum => sum.elongation())
  TileShapes {
    whole: Shapes { small_areas, details, large, large_areas, large_elongations },
    pieces,
  }
}

// Some of a region's pixels, for which its tally had no room.
data Spill { region: u16, tally: Tally }

fn tally_row(regions: [u16], y: u8, edit tallies: [Tally], edit spills: List<Spill>) {
  require regions.size <= 256

  for x, region in regions {
    add(edit tallies, edit spills, region, Tally.of_pixel(u8(x), y))
  }
}

inline fn add(edit tallies: [Tally], edit spills: List<Spill>, region: u16, more: Tally) {
  require region < tallies.size

  // No pixel is lost or counted twice.
  claim every other, tally in tallies { other == region or tally == (old tallies)[other] }
  claim if spills == old spills {
    TileMoments(tallies[region]).is_sum(TileMoments((old tallies)[region]), TileMoments(more))
  } else {
    tallies[region] == more
      and spills == old spills + [Spill { region, tally: (old tallies)[region] }]
  }

  before = tallies[region]
  if before.plus(more) is some(sum) {
    tallies[region] = sum
  } else {
    tallies[region] = more
    spills.push(Spill { region, tally: before })
  }
}

// Says which whole regions have pixels that aren't in their tallies.
fn around_spills(tile: Nesting, spills: [Spill]) -> List<Bool> {
  claim result.size == tile.whole_count

  var has_spilled = List.filled(tile.whole_count, false)
  for spill in spills {
    var region = spill.region
    while region < has_spilled.size and not has_spilled[region] {
      decreases has_spilled.count(has => not has)

      has_spilled[region] = true
      region = tile.parents[region]
    }
  }

  has_spilled
}

spec fn keeps_shape(tally: Tally, area: u8, spread: u16) -> Bool {
  area == TileMoments(tally).area
    and identical(small_elongation(area, spread), TileMoments(tally).elongation())
}

simd fn describe_small(
  tallies: [Tally],
  has_spilled: [Bool],
  edit areas: [u8],
  edit spreads: [u16],
) {
  require has_spilled.size == tallies.size, areas.size == tallies.size, spreads.size == tallies.size
  claim every area in areas { area < least_large_area }

  // A small region's three bytes give the very shape that its moments would.
  claim every i, area in areas {
    area == 0 or (keeps_shape(tallies[i], area, spreads[i]) and not has_spilled[i])
  }

  simd512.enable()
  for i, tally in tallies {
    is_large = has_spilled[i] | (TileMoments(tally).area >= least_large_area)
    small = TileMoments(if is_large { Tally.empty() } else { tally })
    (areas[i], spreads[i]) = (u8(small.area), u16(small.spread()))
  }
}

// Numbers the regions that aren't small: first the large whole ones, and then the pieces.
inline fn place_of(region: u16, details: [u16], large_count: Size) -> Int {
  if region < details.size { details[region] } else { large_count + region - details.size }
}

pub spec fn Shapes.place(self, region: Int) -> Int {
  require 0 <= region

  if region < @count() { @details[region] } else { @large.size + region - @count() }
}

// The region that has a place.
pub spec fn Shapes.region_in(self, place: Int) -> Int {
  require 0 <= place

  if place < @large.size { @large[place] } else { @count() + place - @large.size }
}

// The first of a region and its ancestors that isn't small.
pub spec fn Shapes.around(self, tile: Nesting, region: Int) -> Int {
  require tile.whole_count == @count(), 0 <= region < tile.parents.size
  decreases tile.parents.size - region
  claim region <= result < tile.parents.size and not @is_small(result)
  claim 0 <= @place(result) < @large.size + tile.piece_count()
    and @region_in(@place(result)) == result

  if @is_small(region) { @around(tile, tile.parents[region]) } else { region }
}

// There are no more large regions than whole ones.
pub proof fn Shapes.places_are_few(self, count: Int) {
  require 0 <= count <= @large.size
  claim count <= @count() and (count == 0 or count - 1 <= @large[count - 1])

  if count > 0 { @places_are_few(count - 1) }
}

// Returns the place of each of a tile's regions, or for a small one, that of the nearest around it.
internal fn Shapes.places_around(self, tile: Nesting) -> List<u32> {
  proved require tile.whole_count == @count()
  claim result.size == tile.parents.size and @large.size <= @count()
  claim every region, place in result { place == @place(@around(tile, region)) }

  proof @places_are_few(@large.size)
  var places = List.filled(tile.parents.size, u32.max_value())
  for place, region in @large {
    invariant every i in 0..@count() {
      places[i]
        == if not @is_small(i) and @details[i] < place { @place(i) } else { u32.max_value() }
    }

    places[region] = u32(place)
  }

  for piece, edit place in places[tile.whole_count..] { place = u32(@large.size + piece) }

  // A large region's own place is less than its parent's.
  for region, parent in reverse tile.parents[..tile.whole_count] {
    invariant every i in 0..region {
      places[i] == if @is_small(i) { u32.max_value() } else { @place(i) }
    }

    // The regions from this one on are done.
    invariant every i in region..places.size { places[i] == @place(@around(tile, i)) }

    places[region] = min(places[region], places[parent])
  }

  places
}

// Returns a whole region's area and elongation.
pub inline fn Shapes.of(self, region: Int) -> (Int, F64) {
  require 0 <= region < @details.size
  claim result.0 == @area_of(region) and identical(result.1, @elongation_of(region))

  (area, detail) = (@small_areas[region], @details[region])
  if area == 0 { return (@large_areas[detail], @large_elongations[detail]) }
  (area, small_elongation(area, detail))
}

// Returns what `of` does for every whole region, much faster than asking for each.
pub simd fn Shapes.all(self) -> (List<u32>, List<F64>) {
  claim result.0.size == @count() and result.1.size == @count()
  claim every region in 0..@count() {
    result.0[region] == @area_of(region) and identical(result.1[region], @elongation_of(region))
  }

  var areas = @small_areas.map(area => u32(area))
  var elongations = List.filled(areas.size, 0.0)
  details = @details[..areas.size]
  for i, area in @small_areas { elongations[i] = small_elongation(area, details[i]) }
  for place, region in @large {
    invariant every done in 0..@count() {
      if @is_small(done) or @details[done] < place {
        areas[done] == @area_of(done) and identical(elongations[done], @elongation_of(done))
      }
    }

    (areas[region], elongations[region]) = (@large_areas[place], @large_elongations[place])
  }

  (areas, elongations)
}

// `TileMoments.elongation`, with numbers narrow enough for vectors to convert.
inline fn small_elongation(area: u8, spread: u16) -> F64 {
  F64(12 * i32(spread) + 2 * i32(area) * area) / F64(i32(area) * area * area)
}
