// What the map marks for the island or the species that's chosen.
import browser
import ../rules/chain { Chain }
import ../rules/describe
import ../rules/flight { range_toward }
import ../rules/journey
import ../rules/lineage { Lineage }
import ../rules/vector { Vector }
import ../rules/volcano { Volcano }
import ./colors { species_hue }
import ./corners { is_clear }
import ./finches { arrowhead }
import ./labels { final_names }
import ./scene { Pen, Scene, circle, fits_label, label, path_through }
import ./tags { Mark, Tag }

// A finch from this island can reach any shore that's inside the line.
pub fn paint_range(pen: Pen, scene: Scene, island: Volcano) {
  ring(pen, scene, island, "#ffffff")
  if not island.is_above_water(scene.tick()) { return }
  edge = List.filled_by(73, step => range_edge(scene, island, F64(step) * 5.0))
  path_through(pen, edge)
  pen.fill_style = "rgb(255 255 255 / 0.07)"
  pen.fill()
  pen.stroke_style = "rgb(255 255 255 / 0.8)"
  pen.line_width = 1.2
  pen.set_line_dash([6, 5])
  pen.stroke()
  pen.set_line_dash([0; 0])
}

fn range_edge(scene: Scene, island: Volcano, bearing: F64) -> Vector {
  water = F64(range_toward(bearing)) / 1000.0 * scene.camera.zoom
  scene.summit(island) + Vector.toward(bearing, scene.shore_pixels(island) + water)
}

// Rings a species' homes in its color, and points out its island of origin.
pub fn paint_homes(pen: Pen, scene: Scene, lineage: Lineage, species: Size) {
  // It rings each island where the species lives now, and no other.
  spec homes = describe.homes(lineage, species, scene.tick())
  claim before ring(_, _, island, _) {
    any home in homes { lineage.chain.volcanoes[home] == island }
  }

  claim every home in homes { ring(island: lineage.chain.volcanoes[home]) called }

  // The star marks a summit, but no words are cut off by an edge of the map, or covered in a
  // corner.
  claim before label(_, text, at, _, _) {
    text == "★" or (fits_label(scene.size, at) and is_clear(scene, at))
  }

  // Nor do they overlap a name.
  claim before label(_, text, at, _, _) {
    text == "★" or is_off_names(scene, lineage.chain, lineage.species[species].origin, at)
  }

  // They're off the journey's arrowheads too, if there's room.
  claim before label(_, text, at, _, _) {
    text == "★"
      or spares(
        scene,
        lineage.chain,
        lineage.species[species].origin,
        arrowheads(scene, lineage, species),
        at,
      )
  }

  color = "hsl({species_hue(species)} 90% 75%)"
  for home in describe.homes(lineage, species, scene.tick()) {
    ring(pen, scene, lineage.chain.volcanoes[home], color)
  }

  origin = lineage.species[species].origin
  summit = scene.summit(lineage.chain.volcanoes[origin])
  label(pen, "★", summit, color, font: "22px system-ui, sans-serif")
  place = caption_place(scene, lineage.chain, origin, arrowheads(scene, lineage, species))
  if place is some(at) { label(pen, "arose here", at, color) }
}

fn arrowheads(scene: Scene, lineage: Lineage, species: Size) -> List<Mark> {
  journey.flights(lineage, species).map(flight => arrowhead(scene, lineage, flight))
}

// Whether words here, 76 pixels wide, are clear of all the names.
spec fn is_off_names(scene: Scene, chain: Chain, origin: Size, at: Vector) -> Bool {
  every name in final_names(scene, chain, origin) {
    not ((at.x - name.tag.at.x).abs() < (76.0 + name.tag.width) / 2.0
      and (at.y - name.tag.at.y).abs() < 16.0)
  }
}

// Whether those words, 16 pixels high, are clear of all the arrowheads, or else have no room to be.
spec fn spares(scene: Scene, chain: Chain, origin: Size, heads: [Mark], at: Vector) -> Bool {
  if caption(scene, chain, origin).has_room(scene, other_words(scene, chain, origin), heads) {
    every head in heads {
      not ((at.x - head.at.x).abs() < 38.0 + head.radius
        and (at.y - head.at.y).abs() < 8.0 + head.radius)
    }
  }
}

// Where "arose here" goes, if the island of origin is in view.
fn caption_place(scene: Scene, chain: Chain, origin: Size, heads: [Mark]) -> Vector? {
  claim if result is some(at) { spares(scene, chain, origin, heads, at) }
  claim if result is some(at) {
    is_off_names(scene, chain, origin, at) and fits_label(scene.size, at) and is_clear(scene, at)
  }

  tag = caption(scene, chain, origin)
  if not scene.shows(tag.anchor) { return none }
  others = other_words(scene, chain, origin)
  tag.free_place(scene, others, heads) else tag.free_place(scene, others, [])
}

fn caption(scene: Scene, chain: Chain, origin: Size) -> Tag {
  summit = scene.summit(chain.volcanoes[origin])
  Tag(scene, "arose here", summit, Vector { x: 50.0, y: 20.0 }, 180.0)
}

// The names, and the star.
fn other_words(scene: Scene, chain: Chain, origin: Size) -> List<Tag> {
  tag = caption(scene, chain, origin)
  star = Tag { ..tag, at: tag.anchor, width: 16.0 }
  final_names(scene, chain, origin).map(name => name.tag) + [star]
}

fn ring(pen: Pen, scene: Scene, island: Volcano, color: Str) {
  pen.stroke_style = color
  pen.line_width = 2.5
  circle(pen, scene.summit(island), scene.shore_pixels(island) * 1.2 + 9.0)
  pen.stroke()
}
