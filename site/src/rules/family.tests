import ./ecology
import ./shove { Shove }

test "the tree has each species that's been born once, under its parent" (
  shove: Shove,
  tick: Tick,
) {
  lineage = ecology.play_out(shove)
  tree = rows(lineage, tick)
  born = lineage.species.count(species => species.born <= tick)
  expect tree.map(row => row.species).sorted() == List.filled_by(born, id => id)
  for at, row in tree {
    expect row.parent_row.map(above => tree[above].species) == lineage.species[row.species].parent
    expect row.is_living
      == lineage.flocks.any(flock => flock.species == row.species and flock.is_alive(tick))
    above = row.parent_row else continue

    // The line down from the parent starts on its bar, and crosses no other.
    expect above < at and tree[above].born < row.born <= tree[above].until
    expect tree[above + 1..at].all(between => between.born >= row.born)
  }
}

test "every species traces back to the founders" (shove: Shove) {
  lineage = ecology.play_out(shove)
  for id in 0..lineage.species.size {
    line = ancestry(lineage, id)
    expect line[0] == id and line[line.size - 1] == 0
    for i in 1..line.size { expect lineage.species[line[i - 1]].parent == line[i] }
  }
}
