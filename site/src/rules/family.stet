// The family tree, laid out with a row for each species.
import ./lineage { Lineage }
import ./ticks { Tick }

// `until` is when the species died out, or else the tick that the tree is for.
pub data Row { key species: Size, parent_row: Size?, born: Tick, until: Int, is_living: Bool }

// The tree as it stands at a tick.
pub fn rows(lineage: Lineage, tick: Tick) -> List<Row> {
  order = tree_order(lineage, tick)
  order.map(id => {
    species = lineage.species[id]
    end = dies_out_at(lineage, id)
    Row {
      species: id,
      parent_row: if species.parent is some(parent) { order.find(parent) } else { none },
      born: species.born,
      until: min(end, tick),
      is_living: tick < end,
    }
  })
}

// Each species goes straight under its parent, and above its elder siblings. A line down from a
// parent then passes only rows that begin later, so no two lines cross.
fn tree_order(lineage: Lineage, tick: Tick) -> List<Size> {
  var order: List<Size> = [0]
  for id, species in lineage.species {
    parent = species.parent else continue
    if species.born > tick { continue }
    parent_row = order.find(parent) else panic("a parent is born before its child")
    order.insert(parent_row + 1, id)
  }

  order
}

// It's past the last tick for a species that survives.
pub fn dies_out_at(lineage: Lineage, species: Size) -> Int {
  ends = lineage.flocks.filter(flock => flock.species == species).map(flock => flock.until)
  ends.max() else panic("a species begins as a flock")
}

// A species, its parent, and so on back to the founders.
pub fn ancestry(lineage: Lineage, species: Size) -> List<Size> {
  var line: List<Size> = [species]
  while lineage.species[line[line.size - 1]].parent is some(parent) { line.push(parent) }
  line
}
