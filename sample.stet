// Draws made-up micrographs of grey cast iron, to try settings on: dark curved flakes, round pits
// and specks, on iron that's mottled, unevenly lit and grainy.

import math { tau }
import random { Rng }
import ./picture { Picture, PictureError, Side, pixel_count }

pub type Feature = iron | flake | pit | speck

// `features` is the right answer: for each pixel, what covers at least half of it.
pub data Specimen { micrograph: Picture, features: List<Feature> }

// A picture has one of each feature for this many pixels.
const pixels_per_flake = 7000
const pixels_per_pit = 14_000
const pixels_per_speck = 1200

const iron_grey = 196.0
const grain = 4  // The most that the camera's noise adds to a pixel, or takes from it.

// A grey that has room for the noise.
type Grey = u8 where grain <= it <= 255 - grain

// The same size and seed always give the same specimen.
pub fn Specimen.draw(width: Int, height: Int, seed: Int) -> Specimen fails PictureError {
  claim never panics
  claim succeeds == (width >= 1 and height >= 1 and width * height <= 1 << 31)
  claim if succeeds {
    result.micrograph.width == width
      and result.micrograph.height == height
      and result.features.size == width * height
  }

  size = pixel_count(width, height)
  var rng = random.new(seed)
  var canvas = Canvas {
    width,
    height,
    greys: bare_iron(width, height, edit rng),
    features: List.filled(size, Feature.iron),
  }

  for _ in 0..size / pixels_per_flake { canvas.draw_flake(edit rng) }
  for _ in 0..size / pixels_per_pit {
    canvas.draw_spot(:pit, between(5.0, 15.0, edit rng), edit rng)
  }

  for _ in 0..size / pixels_per_speck {
    canvas.draw_spot(:speck, between(0.8, 2.4, edit rng), edit rng)
  }

  Canvas { greys, features, .. } = take canvas
  grainy = greys.map(grey => u8(Int(grey) + rng.below(2 * grain + 1) - grain))
  Specimen { micrograph: Picture.new(width, height, grainy), features }
}

fn between(low: F64, high: F64, edit rng: Rng) -> F64 { low + (high - low) * rng.float() }

// Slow waves across and down the picture stand for its lighting, and quick ones for the mottling.
fn bare_iron(width: Side, height: Side, edit rng: Rng) -> List<Grey> {
  claim result.size == width * height

  (phase_x, phase_y) = (between(0.0, tau, edit rng), between(0.0, tau, edit rng))
  columns = List.filled_by(width, x => waves(F64(x), phase_x))
  var greys = List<Grey>()
  for y in 0..height {
    (row_light, row_mottle) = waves(F64(y), phase_y)
    for (light, mottle) in columns {
      grey = iron_grey + 7.0 * (light + row_light) + 1.5 * mottle * row_mottle
      greys.push(u8(grey.to_int_clamped(grain, 255 - grain)))
    }
  }

  greys
}

fn waves(at: F64, phase: F64) -> (F64, F64) {
  ((at / 170.0 + phase).sin(), (at / 7.3 + phase).sin() + (at / 11.9).sin())
}

type Canvas { width: Side, height: Side, greys: List<Grey>, features: List<Feature> }
  where greys.size == width * height and features.size == greys.size

data Disc { x: F64, y: F64, radius: F64 }

// A flake is a trail of discs along a wandering curve, and tapers toward both of its tips.
fn Canvas.draw_flake(edit self, edit rng: Rng) {
  length = 70 + rng.below(130)
  thickest = between(1.4, 2.0 + F64(length) / 130.0, edit rng)
  grey = between(35.0, 70.0, edit rng)
  var x = between(0.0, F64(@width), edit rng), y = between(0.0, F64(@height), edit rng)
  var heading = between(0.0, tau, edit rng), bend = between(-0.008, 0.008, edit rng)
  for step in 0..=length {
    along = F64(step) / F64(length)
    radius = 0.9 + (thickest - 0.9) * 4.0 * along * (1.0 - along)
    @paint(Disc { x, y, radius }, :flake, grey)

    bend += between(-0.0013, 0.0013, edit rng)
    heading += bend
    x += heading.cos()
    y += heading.sin()
  }
}

// A spot that touched a flake would be one region with it, and so have no right answer. It's left
// out if its place is taken.
fn Canvas.draw_spot(edit self, feature: Feature, radius: F64, edit rng: Rng) {
  (x, y) = (between(0.0, F64(@width), edit rng), between(0.0, F64(@height), edit rng))
  var is_clear = true
  each_pixel_near(Disc { x, y, radius: radius + 3.0 }, @width, @height, (pixel, _) => {
    if @features[pixel] != :iron { is_clear = false }
  })

  if is_clear {
    @paint(Disc { x, y, radius }, feature, between(30.0, 90.0, edit rng))
  }
}

fn Canvas.paint(edit self, disc: Disc, feature: Feature, grey: F64) {
  each_pixel_near(disc, @width, @height, (pixel, cover) => {
    blended = iron_grey + (grey - iron_grey) * cover
    @greys[pixel] = min(@greys[pixel], u8(blended.to_int_clamped(grain, 255 - grain)))
    if cover >= 0.5 { @features[pixel] = feature }
  })
}

// Visits the picture's pixels that a disc reaches, with roughly the share of each that it covers.
inline fn each_pixel_near(disc: Disc, width: Side, height: Side, visit: fn(Int, F64)) {
  reach = disc.radius + 1.0
  for y in (disc.y - reach).to_int_clamped(0, height)..(disc.y + reach).to_int_clamped(0, height) {
    for x in (disc.x - reach).to_int_clamped(0, width)..(disc.x + reach).to_int_clamped(0, width) {
      (dx, dy) = (F64(x) + 0.5 - disc.x, F64(y) + 0.5 - disc.y)
      cover = disc.radius + 0.5 - (dx * dx + dy * dy).sqrt()
      if cover > 0.0 { visit(y * width + x, min(cover, 1.0)) }
    }
  }
}
