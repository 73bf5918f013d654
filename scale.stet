// Turns pixels into micrometres, and lengths into size classes.

const max_reading = 1_000_000

type Reading = Int where 1 <= it <= max_reading

// So many micrometres to so many pixels, as a scale bar gives them.
pub type Scale { pub readonly micrometres: Reading, pub readonly pixels: Reading }

Scale is Equal

pub data ScaleError { micrometres: Int, pixels: Int }

ScaleError is Shown {
  fn text(self) -> Text {
    "a scale's numbers have to be from 1 to {max_reading}, but found {@micrometres} to {@pixels}"
  }
}

pub fn Scale.new(micrometres: Int, pixels: Int) -> Scale fails ScaleError {
  claim succeeds == (1 <= micrometres <= 1_000_000 and 1 <= pixels <= 1_000_000)
  claim if succeeds {
    result.micrometres == micrometres and result.pixels == pixels
  }

  is_in_range = 1 <= micrometres <= max_reading and 1 <= pixels <= max_reading
  if not is_in_range { fail ScaleError { micrometres, pixels } }
  Scale { micrometres, pixels }
}

// Multiplying first keeps a whole number of micrometres exact.
pub fn Scale.length(self, pixels: F64) -> F64 { pixels * F64(@micrometres) / F64(@pixels) }

pub fn Scale.area(self, pixels: Int) -> F64 {
  F64(i128(pixels) * @micrometres * @micrometres) / F64(@pixels * @pixels)
}

// Class 1 has the longest flakes.
pub type SizeClass = Int where 1 <= it <= 8

// The length in micrometres at which each class but the last starts.
const class_starts: [Int; 7] = [1000, 500, 250, 120, 60, 30, 15]

// Whether a length is at least so many micrometres, with both sides squared and nothing rounded.
pub spec fn Scale.is_at_least(self, squared_length: Int, bound: Int) -> Bool {
  squared_length * @micrometres * @micrometres >= bound * bound * @pixels * @pixels
}

pub spec fn Scale.class_of(self, squared_length: Int) -> Int {
  if @is_at_least(squared_length, 1000) { return 1 }
  if @is_at_least(squared_length, 500) { return 2 }
  if @is_at_least(squared_length, 250) { return 3 }
  if @is_at_least(squared_length, 120) { return 4 }
  if @is_at_least(squared_length, 60) { return 5 }
  if @is_at_least(squared_length, 30) { return 6 }
  if @is_at_least(squared_length, 15) { return 7 }
  8
}

// A longer flake is never taken for a finer one.
pub proof fn longer_is_no_finer(scale: Scale, shorter: Int, longer: Int) {
  require shorter <= longer
  claim scale.size_class(longer) <= scale.size_class(shorter)
}

// Takes the square of a length in pixels, which is a whole number. As a float, a length that's
// just short of a bound could be rounded up to it.
pub fn Scale.size_class(self, squared_length: Int) -> SizeClass {
  claim never panics
  claim result == @class_of(squared_length)

  for i, start in class_starts {
    if @reaches(squared_length, start) { return i + 1 }
  }

  8
}

fn Scale.reaches(self, squared_length: Int, micrometres: Int) -> Bool {
  bound = i128(micrometres) * @pixels
  i128(squared_length) * @micrometres * @micrometres >= bound * bound
}
