// The names on the map. They're laid out in four steps, and only the last list is written.
//
//   1. `ranked_subjects` lists what could be named, from the most important down.
//   2. `subjects_with_room` leaves out each one whose usual place a rival has taken.
//   3. `draft_names` moves the names that a corner would cover.
//   4. `final_names` leaves out any that overlaps the island of origin's.
import browser
import ../rules/chain { Chain, hotspot_radius }
import ../rules/names { island_name }
import ../rules/ticks { millions_of_years }
import ../rules/vector { Vector }
import ./corners { is_clear }
import ./scene { Pen, Scene, fits_label, label, small_font }
import ./tags { Tag, is_place_for }

const island_font = "600 14px Georgia, 'Liberation Serif', serif"
const seamount_font = "italic 12px Georgia, 'Liberation Serif', serif"

// What a name on the map is the name of.
pub type Subject = hotspot | volcano(Size)

pub data Name { subject: Subject, tag: Tag }

pub fn words(subject: Subject) -> Str {
  if subject is :volcano(id) { island_name(id) } else { "hotspot" }
}

// `origin` is the chosen species' island of origin, if there is one.
pub fn paint_names(pen: Pen, scene: Scene, chain: Chain, origin: Size?) {
  require is_born(scene, chain, origin)

  // A name is only ever written beside its own subject, and only once that's born and in view.
  claim before label(_, text, at, _, _) {
    (text == "hotspot" and scene.shows(scene.camera.hotspot))
      or any id, volcano in chain.volcanoes {
        volcano.born <= scene.tick()
          and scene.shows(scene.summit(volcano))
          and text == island_name(id)
          and is_place_for(scene, beside(scene, chain, id), at)
      }
  }

  // No name is cut off by an edge of the map, or overlaps what's in its corners.
  claim before label(_, _, at, _, _) { fits_label(scene.size, at) and is_clear(scene, at) }

  // None is dropped for that, but only for the sake of the island of origin.
  claim every name in final_names(scene, chain, origin) { label(text: words(name.subject)) called }

  claim if origin is some(id) and scene.shows(scene.summit(chain.volcanoes[id])) {
    label(text: island_name(id)) called
  }

  claim if scene.shows(scene.camera.hotspot) and not displaces_hotspot(scene, chain, origin) {
    label(text: "hotspot") called
  }

  for name in final_names(scene, chain, origin) {
    (color, font) = match name.subject {
      :hotspot => ("#ffc08a", small_font)
      :volcano(id) if chain.volcanoes[id].is_above_water(scene.tick()) => ("#fff8e6", island_font)
      :volcano(_) => ("#8fbfd2", seamount_font)
    }

    label(pen, words(name.subject), name.tag.at, color, font: font)
  }
}

// Whether the island of origin's name is on the hotspot's, in their usual places or once the
// corners have moved them.
spec fn displaces_hotspot(scene: Scene, chain: Chain, origin: Size?) -> Bool {
  id = origin else return false
  names = draft_names(scene, chain, origin)
  scene.shows(scene.summit(chain.volcanoes[id]))
    and (shares_place_with_hotspot(scene, chain, id) or any first in names {
      first.subject == :volcano(id)
        and any name in names { name.subject == :hotspot and name.tag.overlaps(first.tag) }
    })
}

spec fn shares_place_with_hotspot(scene: Scene, chain: Chain, island: Size) -> Bool {
  (own, hotspot) = (beside(scene, chain, island).at, beside_hotspot(scene, chain).at)
  (own.x - hotspot.x).abs() < 46.0 and (own.y - hotspot.y).abs() < 15.0
}

// The island of origin comes first, then the hotspot, and then the islands from the youngest back,
// sunken ones too. Whatever is out of view is left out.
fn ranked_subjects(scene: Scene, chain: Chain, origin: Size?) -> List<Subject> {
  require is_born(scene, chain, origin)
  claim every subject in result { is_in_view(scene, chain, subject) }

  var ranked = List<Subject>()
  if origin is some(id) and scene.shows(scene.summit(chain.volcanoes[id])) {
    ranked.push(:volcano(id))
  }

  if scene.shows(scene.camera.hotspot) { ranked.push(:hotspot) }
  for id, volcano in reverse chain.volcanoes {
    has_been_island = volcano.is_above_water(scene.tick()) or volcano.has_sunk(scene.tick())
    if has_been_island and origin != id and scene.shows(scene.summit(volcano)) {
      ranked.push(:volcano(id))
    }
  }

  ranked
}

// Of two rivals for a place, the one that's ranked first keeps it. The corners have no say in this.
fn subjects_with_room(scene: Scene, chain: Chain, origin: Size?) -> List<Subject> {
  require is_born(scene, chain, origin)
  claim every subject in result { is_in_view(scene, chain, subject) }

  spec foremost = if origin is some(id) { Subject.volcano(id) } else { Subject.hotspot }
  claim if is_in_view(scene, chain, foremost) { result.first() == some(foremost) }

  spec keeps_hotspot = scene.shows(scene.camera.hotspot)
    and not (origin is some(id)
      and is_in_view(scene, chain, :volcano(id))
      and shares_place_with_hotspot(scene, chain, id))
  claim if keeps_hotspot { result.has(:hotspot) }

  ranked = ranked_subjects(scene, chain, origin)
  var kept = List<Subject>(), taken = List<Tag>()
  for at, subject in ranked {
    invariant if at == 0 { taken.is_empty() and kept.is_empty() } else { kept.first() == ranked[0] }

    // The hotspot is first or second in line, so only the first can be its rival.
    invariant if at == 1 {
      taken.size == 1 and identical(taken[0].at, usual_tag(scene, chain, ranked[0]).at)
    }

    invariant if keeps_hotspot and ranked[..at].has(:hotspot) { kept.has(:hotspot) }

    tag = usual_tag(scene, chain, subject)
    if taken.any(other => other.is_rival_of(tag)) { continue }
    taken.push(tag)
    kept.push(subject)
  }

  kept
}

// Each of those has a name in its usual place, or moved clear of the corners.
fn draft_names(scene: Scene, chain: Chain, origin: Size?) -> List<Name> {
  require is_born(scene, chain, origin)
  claim result.map(name => name.subject) == subjects_with_room(scene, chain, origin)
  claim every name in result { is_in_place(scene, chain, name) }

  subjects = subjects_with_room(scene, chain, origin)
  placed = tags.all_cleared(scene, subjects.map(subject => usual_tag(scene, chain, subject)))
  List.filled_by(subjects.size, index => Name { subject: subjects[index], tag: placed[index] })
}

// The island of origin has the last word too, since a corner may have moved its name or another.
pub fn final_names(scene: Scene, chain: Chain, origin: Size?) -> List<Name> {
  require is_born(scene, chain, origin)
  claim every name in result { is_in_place(scene, chain, name) }

  // No other name overlaps the island of origin's, and that's the only reason to drop one.
  claim every name in result {
    every other in result {
      if is_of(name, origin) and not is_of(other, origin) { not other.tag.overlaps(name.tag) }
    }
  }

  claim every name in draft_names(scene, chain, origin) {
    result.any(kept => kept.subject == name.subject)
      or result.any(kept => is_of(kept, origin) and name.tag.overlaps(kept.tag))
  }

  names = draft_names(scene, chain, origin)
  first = names.first_where(name => is_of(name, origin)) else return names
  [first] + names.filter(name => not is_of(name, origin) and not name.tag.overlaps(first.tag))
}

fn is_of(name: Name, island: Size?) -> Bool { name.subject is :volcano(id) and island == id }

fn is_born(scene: Scene, chain: Chain, island: Size?) -> Bool {
  id = island else return true
  id < chain.volcanoes.size and chain.volcanoes[id].born <= scene.tick()
}

spec fn is_in_view(scene: Scene, chain: Chain, subject: Subject) -> Bool {
  match subject {
    :hotspot => scene.shows(scene.camera.hotspot)
    :volcano(id) => is_born(scene, chain, id) and scene.shows(scene.summit(chain.volcanoes[id]))
  }
}

spec fn is_in_place(scene: Scene, chain: Chain, name: Name) -> Bool {
  is_in_view(scene, chain, name.subject)
    and is_place_for(scene, usual_tag(scene, chain, name.subject), name.tag.at)
    and fits_label(scene.size, name.tag.at)
    and is_clear(scene, name.tag.at)
}

fn usual_tag(scene: Scene, chain: Chain, subject: Subject) -> Tag {
  if subject is :volcano(id) { beside(scene, chain, id) } else { beside_hotspot(scene, chain) }
}

// A name goes on the outside of the chain's curve, and the routes on the inside.
fn beside(scene: Scene, chain: Chain, id: Size) -> Tag {
  (shove, volcano) = (chain.plate.shove, chain.volcanoes[id])
  age = millions_of_years(scene.time - F64(max(volcano.born, 0)))
  side = if shove.spin < 0 { 90.0 } else { -90.0 }
  bearing = F64(shove.heading) + F64(shove.spin) * age + side
  clear = max(scene.shore_pixels(volcano) + 8.0, 12.0 * scene.camera.zoom) + 4.0 * scene.camera.zoom
  reach = Vector { x: clear + 24.0, y: clear + 12.0 }
  Tag(scene, island_name(id), scene.summit(volcano), reach, bearing)
}

// The name goes on the side that the seafloor comes from, where there are no islands.
fn beside_hotspot(scene: Scene, chain: Chain) -> Tag {
  radius = F64(hotspot_radius) / 1000.0 * scene.camera.zoom
  reach = Vector { x: radius + 28.0, y: radius + 12.0 }
  Tag(scene, "hotspot", scene.camera.hotspot, reach, F64(chain.plate.shove.heading) + 180.0)
}
