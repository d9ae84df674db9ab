// The chain from the side, straightened out, with the hotspot on the left.
import browser
import ../rules/chain { Chain }
import ../rules/food { Food }
import ../rules/names { island_name }
import ../rules/profile { across, km_from_hotspot }
import ../rules/vector { Vector }
import ../rules/volcano { seafloor }
import ./colors { beach_color, habitat_color }
import ./scene { Pen, glow, label, path_through, shore_km, smooth_height }

const top_meters = 5200.0

// The deep is squeezed into this share of the height, which leaves the rest for the land.
const sea_share = 0.3

data Peak { km: F64, height: F64 }

fn down(size: Vector, height: F64) -> F64 {
  sea_level = size.y * (1.0 - sea_share)
  if height >= 0.0 { return sea_level * (1.0 - height / top_meters) }
  sea_level + size.y * sea_share * height / F64(seafloor)
}

pub fn paint_side_view(pen: Pen, size: Vector, chain: Chain, time: F64) {
  // A letter is only ever written under its own island.
  claim before label(_, letter, at, _, _) {
    any id, volcano in chain.volcanoes {
      letter == island_name(id)[..1]
        and smooth_height(volcano, time) > 0.0
        and identical(at.x, across(size.x, km_from_hotspot(chain, volcano, time)))
    }
  }

  // Every island that's above water has its letter.
  claim every id, volcano in chain.volcanoes {
    if smooth_height(volcano, time) > 0.0 { label(text: island_name(id)[..1]) called }
  }

  var peaks = List<Peak>()
  for volcano in chain.volcanoes {
    if F64(volcano.born) > time { break }
    km = km_from_hotspot(chain, volcano, time)
    peaks.push(Peak { km, height: smooth_height(volcano, time) })
  }

  pen.clear_rect(0, 0, size.x, size.y)
  pen.line_join = :round
  paint_heights(pen, size)
  pen.fill_style = bands(pen, size)
  for peak in peaks {
    path_through(pen, silhouette(size, peak))
    pen.fill()
  }

  pen.fill_style = "rgb(16 88 128 / 0.6)"
  pen.fill_rect(0, down(size, 0.0), size.x, size.y)
  glow(pen, Vector { x: across(size.x, 0.0), y: size.y }, size.y * 0.42, "255 110 20", 1.0)
  for id, volcano in chain.volcanoes {
    if smooth_height(volcano, time) > 0.0 {
      x = across(size.x, km_from_hotspot(chain, volcano, time))
      label(pen, island_name(id)[..1], Vector { x, y: down(size, 0.0) + 11.0 }, "#e6f3f7")
    }
  }
}

fn paint_heights(pen: Pen, size: Vector) {
  pen.font = "10px system-ui, sans-serif"
  pen.text_align = :right
  pen.text_baseline = :top
  for (height, words) in [(2000.0, "2,000 m"), (4000.0, "4,000 m")] {
    pen.fill_style = "rgb(163 195 209 / 0.18)"
    pen.fill_rect(0, down(size, height), size.x, 1)
    pen.fill_style = "#a3c3d1"
    pen.fill_text(words, size.x - 8.0, down(size, height) + 3.0)
  }
}

// The same colors as on the map, each from its height up.
fn bands(pen: Pen, size: Vector) -> CanvasGradient {
  gradient = pen.create_linear_gradient(0, size.y, 0, 0)
  var below: Literal = "#5d8ea0"
  var steps: List<(F64, Literal)> = [(0.0, beach_color)]
  for food in Food.all { steps.push((F64(food.lowest), habitat_color(food))) }
  for (height, color) in steps {
    gradient.add_color_stop(1.0 - down(size, height) / size.y, below)
    gradient.add_color_stop(1.0 - down(size, height) / size.y, color)
    below = color
  }

  gradient
}

fn silhouette(size: Vector, peak: Peak) -> List<Vector> {
  shore = shore_km(peak.height)
  slope = [
    (2.0, peak.height),
    (2.0 + shore * 0.45, min(peak.height, peak.height * 0.5)),
    (4.0 + shore, min(peak.height, 0.0)),
    (30.0 + shore, F64(seafloor)),
  ]
  left = slope.reversed().map(((km, height)) => (-km, height))
  (left + slope).map(((km, height)) => Vector {
    x: across(size.x, peak.km + km),
    y: down(size, height),
  })
}
