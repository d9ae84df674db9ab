// Where a name goes, beside the thing that it names.
import ../rules/vector { Vector }
import ./corners { is_clear, is_covered, lifted_clear }
import ./scene { Scene, fits_label, label_size }

// `anchor` is the point of the screen where the named thing is. The name's middle is `at` a point
// of an oval round that, or as near to it as there's room. `reach` is how far the oval goes across,
// and how far down.
pub data Tag { anchor: Vector, reach: Vector, at: Vector, width: F64 }

// Something small that words shouldn't hide. It's all within `radius` of its middle.
pub data Mark { at: Vector, radius: F64 }

// A name that has to move tries each bearing on its oval, and if those are crowded, on wider ones.
data Move { bearing: F64, outward: F64 }

const moves = [0.0, 15.0, 30.0, 45.0, 60.0].flat_map(outward => List.filled_by(72, step => Move {
  bearing: 5.0 * F64(step),
  outward,
}))

const line_height = 16.0

// Fonts differ, so the width is a generous guess from the number of letters.
pub fn Tag.new(scene: Scene, words: Str, anchor: Vector, reach: Vector, bearing: F64) -> Tag {
  width = min(9.0 * F64(words.size) + 4.0, label_size.x)
  Tag { anchor, reach, at: scene.pulled_in(on_oval(anchor, reach, bearing)), width }
}

// Two names can collide in three ways, which differ in what a false alarm costs.
//
// This one is for what must never be written over: the island of origin's name, and "arose here".
// It goes by the guessed widths, so it errs toward a collision.
pub fn Tag.overlaps(self, other: Tag) -> Bool {
  are_near(@at, other.at, (@width + other.width) / 2.0, line_height)
}

// This one costs the lesser of two rivals its name. So it allows only for a middling name, and two
// long ones can still overlap a little.
pub fn Tag.is_rival_of(self, other: Tag) -> Bool { are_near(@at, other.at, 46.0, 15.0) }

// This one only steers a name that's moving anyway. So it allows for the widest name as it's drawn.
fn Tag.could_touch(self, at: Vector) -> Bool { are_near(@at, at, 60.0, 15.0) }

fn are_near(a: Vector, b: Vector, across: F64, down: F64) -> Bool {
  (a.x - b.x).abs() < across and (a.y - b.y).abs() < down
}

fn on_oval(anchor: Vector, reach: Vector, bearing: F64) -> Vector {
  way = Vector.toward(bearing, 1.0)
  anchor + Vector { x: way.x * reach.x, y: way.y * reach.y }
}

fn Tag.moved(self, scene: Scene, move: Move) -> Vector {
  reach = @reach + Vector { x: move.outward, y: move.outward }
  lifted_clear(scene, on_oval(@anchor, reach, move.bearing))
}

// A name stays in its place unless that's covered, and then goes round its own anchor.
pub spec fn is_place_for(scene: Scene, tag: Tag, at: Vector) -> Bool {
  if not is_covered(scene, tag.at) { return identical(at, tag.at) }
  any move in moves { identical(at, tag.moved(scene, move)) }
}

spec fn is_placed(scene: Scene, tag: Tag, at: Vector) -> Bool {
  is_place_for(scene, tag, at)
    and is_clear(scene, at)
    and if fits_label(scene.size, tag.at) { fits_label(scene.size, at) }
}

// Where to write a name, so that nothing in a corner covers it. `all` may have this tag too.
pub fn Tag.clear_place(self, scene: Scene, all: [Tag]) -> Vector {
  claim is_placed(scene, self, result)

  if not is_covered(scene, @at) { return @at }
  others = all.filter(other => other != self)
  best = moves.min_by(move => @cost(scene, move, others))
  @moved(scene, best else panic("there are always moves"))
}

// The same for words that mustn't overlap any of the others, or hide a mark. It's none if there's
// no such place.
pub fn Tag.free_place(self, scene: Scene, others: [Tag], marks: [Mark]) -> Vector? {
  claim if @has_room(scene, others, marks) { result is not none }
  claim if result is some(at) {
    is_clear(scene, at)
      and (if fits_label(scene.size, @at) { fits_label(scene.size, at) })
      and @is_free(at, others, marks)
  }

  if not is_covered(scene, @at) and @is_free(@at, others, marks) { return @at }
  free = moves.filter(move => @is_free(@moved(scene, move), others, marks))
  @moved(scene, try free.min_by(move => @cost(scene, move, others)))
}

pub spec fn Tag.has_room(self, scene: Scene, others: [Tag], marks: [Mark]) -> Bool {
  any move in moves { @is_free(@moved(scene, move), others, marks) }
}

fn Tag.is_free(self, at: Vector, others: [Tag], marks: [Mark]) -> Bool {
  tag = Tag { ..self, at }
  not others.any(other => tag.overlaps(other)) and not marks.any(mark => tag.hides(mark))
}

fn Tag.hides(self, mark: Mark) -> Bool {
  (@at.x - mark.at.x).abs() < @width / 2.0 + mark.radius
    and (@at.y - mark.at.y).abs() < line_height / 2.0 + mark.radius
}

// How bad a move is, in pixels. A name would go that much farther to be spared it.
fn Tag.cost(self, scene: Scene, move: Move, others: [Tag]) -> F64 {
  at = @moved(scene, move)
  (at - @at).length()
    + 4.0 * move.outward
    + @cost_on_anchor(at)
    + others.sum(other => other.cost_on_anchor(at) + other.cost_on_name(at))
}

fn Tag.cost_on_anchor(self, at: Vector) -> F64 {
  gap = at - @anchor
  200.0 * max(1.0 - (gap.x / @reach.x).hypot(gap.y / @reach.y), 0.0)
}

fn Tag.cost_on_name(self, at: Vector) -> F64 {
  if @could_touch(at) { 1000.0 } else { 0.0 }
}

// Moves each name that's covered, away from where the others are by then.
pub fn all_cleared(scene: Scene, wanted: [Tag]) -> List<Tag> {
  claim result.size == wanted.size
  claim every index, tag in wanted { is_placed(scene, tag, result[index].at) }

  var placed: List<Tag> = wanted
  for index, tag in wanted { placed[index].at = tag.clear_place(scene, placed) }

  placed
}
