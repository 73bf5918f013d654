// A flat background for a filtered picture's graphite.

// Both are levels of the inverted picture. Whatever is below `graphite_level` goes to `level`.
pub type Background { pub readonly level: u8, pub readonly graphite_level: u8 }
  where level < graphite_level

pub data BackgroundError { level: u8, graphite_level: u8 }

BackgroundError is Shown {
  fn text(self) -> Text {
    "a background has to be below the graphite level of {@graphite_level}, but found {@level}"
  }
}

pub fn Background.new(level: u8, graphite_level: u8) -> Background fails BackgroundError {
  claim succeeds == (level < graphite_level)
  claim if succeeds {
    result.level == level and result.graphite_level == graphite_level
  }

  if level >= graphite_level { fail BackgroundError { level, graphite_level } }
  Background { level, graphite_level }
}

// Returns a pixel's level on the background, given those that it has in the filtered picture and
// in the inverted micrograph. Filtering never brightens, so one that's darker keeps its own.
pub inline fn Background.flattened(self, filtered: u8, own: u8) -> u8 {
  if filtered >= @graphite_level { filtered } else { min(@level, own) }
}
