// Blends colors that are fixed along curves. It walks once from each pixel, and then saves the same
// scene in two palettes, as dusk.bmp and noon.bmp. Build it first, since it makes
// 18 million walks.

import io
import math { tau }
import spherewalk { Boundary, Influence, Options, Point, Region, Values, point }

const width = 480
const height = 300

// A stroke's color in each palette, as 0xRRGGBB.
data Stroke { boundary: Boundary, dusk: Int, noon: Int }

fn sampled(curve: fn(F64) -> Point) -> List<Point> { List.filled_by(97, i => curve(F64(i) / 96.0)) }

fn ridge(level: F64, rise: F64, phase: F64) -> Boundary {
  Boundary.curve(sampled(t => {
    point(
      t * F64(width + 120) - 60.0,
      level + rise * ((7.5 * t + phase).sin() + 0.4 * (19.0 * t + 3.0 * phase).sin()),
    )
  }))
}

fn sun(radius: F64) -> Boundary {
  Boundary.curve(
    sampled(t => point(330.0, 190.0) + point((tau * t).cos(), (tau * t).sin()) * radius)
  )
}

// A curve has one color on both sides, so a sharp edge is two curves close together.
fn scene() -> List<Stroke> {
  // The frame is well outside the picture, so that it hardly tints the sides.
  (a, b) = (point(-400.0, 0.0), point(F64(width) + 400.0, 0.0))
  (c, d) = (point(b.x, F64(height)), point(a.x, F64(height)))
  [
    Stroke { boundary: Boundary.outline([d, a, b, c]), dusk: 0x1a1238, noon: 0x1c4a30 },
    Stroke { boundary: Boundary.outline([c, d]), dusk: 0x2b2a6e, noon: 0x2f74d8 },
    Stroke { boundary: sun(26.0), dusk: 0xfff2c4, noon: 0xfffff4 },
    Stroke { boundary: sun(28.0), dusk: 0xffb45e, noon: 0xe6f0ea },
    Stroke { boundary: ridge(126.0, 16.0, 0.5), dusk: 0xf2705a, noon: 0xc4e4f6 },
    Stroke { boundary: ridge(125.0, 16.0, 0.5), dusk: 0x6a3468, noon: 0x54869a },
    Stroke { boundary: ridge(61.0, 18.0, 3.0), dusk: 0xb85874, noon: 0xa4ccba },
    Stroke { boundary: ridge(60.0, 18.0, 3.0), dusk: 0x35204e, noon: 0x4c9444 },
  ]
}

// Returns a 24-bit BMP file. Its rows run from the bottom up, and at this width need no padding.
fn picture(pixels: [Influence], palette: [Int]) -> List<u8> {
  var file = copy "BM".bytes
  for field in [54 + 3 * pixels.size, 0, 54, 40, width, height, 0x18_0001, 0, 0, 0, 0, 0, 0] {
    file.put_le32(u32(field))
  }

  channels = [0, 8, 16].map(shift => Values(palette.map(color => F64((color >> shift) & 255))))
  for pixel in pixels {
    for channel in channels {
      level = channel.estimate(pixel).value.round().to_int(0, 255)
      file.push(u8(level else panic("an estimate is within the range of its values")))
    }
  }

  file
}

fn main() {
  strokes = scene()
  region = Region(strokes.map(stroke => stroke.boundary))
  centers = List.filled_by(width * height, i => point(F64(i % width) + 0.5, F64(i / width) + 0.5))
  pixels = region.walk_all(centers, Options { walks: 128, tolerance: 1e-4 })
  io.save("dusk.bmp", picture(pixels, strokes.map(stroke => stroke.dusk)))
  io.save("noon.bmp", picture(pixels, strokes.map(stroke => stroke.noon)))
  Console.print("Saved dusk.bmp and noon.bmp")
}
