// The family tree, laid out with a row for each species.
import ./lineage { Lineage, has_flock }
import ./ticks { Tick }

// `until` is when the species died out, or else the tick that the tree is for.
pub data Row { key species: Size, parent_row: Size?, born: Tick, until: Int, is_living: Bool }

// The tree as it stands at a tick.
pub fn rows(lineage: Lineage, tick: Tick) -> List<Row> {
  claim never panics

  // There's one row for each species that's been born, and it hangs from its parent's.
  claim every id, species in lineage.species {
    result.any(row => row.species == id) == (species.born <= tick)
  }

  claim every at, row in result {
    every above in 0..at { result[above].species != row.species }
  }

  claim every at, row in result {
    match row.parent_row {
      some(above) =>
        above < at and lineage.species[row.species].parent == some(result[above].species)
      none => row.species == 0
    }
  }

  // A species is marked as extinct just when it has no flock left.
  claim every row in result {
    row.is_living == has_flock(lineage.flocks, row.species, tick)
  }

  order = tree_order(lineage, tick)
  order.map(id => {
    species = lineage.species[id]
    end = dies_out_at(lineage, id)
    Row {
      species: id,
      parent_row: if species.parent is some(parent) { order.find(parent) } else { none },
      born: species.born,
      until: min(end, tick),
      is_living: tick < end,
    }
  })
}

// Each species goes straight under its parent, and above its elder siblings. A line down from a
// parent then passes only rows that begin later, so no two lines cross.
fn tree_order(lineage: Lineage, tick: Tick) -> List<Size> {
  claim never panics
  claim is_tree(lineage, result, tick, lineage.species.size)

  var order: List<Size> = [0]
  for id, species in lineage.species {
    invariant is_tree(lineage, order, tick, max(id, 1))

    parent = species.parent else continue
    if species.born > tick { continue }
    parent_row = order.find(parent) else panic("a parent is born before its child")
    order.insert(parent_row + 1, id)
  }

  order
}

// Each of the first `count` species that's been born is there once, and below its parent.
spec fn is_tree(lineage: Lineage, order: [Size], tick: Tick, count: Int) -> Bool {
  count <= lineage.species.size
    and (every id in order { id < count and lineage.species[id].born <= tick })
    and (every id in 0..count {
      if lineage.species[id].born <= tick { order.has(id) }
    })
    and every at, id in order {
      every above in 0..at {
        order[above] != id and lineage.species[order[above]].parent != some(id)
      }
    }
}

// It's past the last tick for a species that survives.
pub fn dies_out_at(lineage: Lineage, species: Size) -> Int {
  require species < lineage.species.size
  claim never panics
  claim every flock in lineage.flocks {
    if flock.species == species { flock.until <= result }
  }

  claim any flock in lineage.flocks { flock.species == species and flock.until == result }

  prove lineage.species[species].born >= 0
  prove lineage.flocks.any(flock => flock.species == species)
  ends = lineage.flocks.filter(flock => flock.species == species).map(flock => flock.until)
  ends.max() else panic("a species begins as a flock")
}

// A species, its parent, and so on back to the founders.
pub fn ancestry(lineage: Lineage, species: Size) -> List<Size> {
  require species < lineage.species.size
  claim never panics
  claim terminates
  claim result.first() == some(species) and result.last() == some(0)
  claim every i in 1..result.size { lineage.species[result[i - 1]].parent == some(result[i]) }

  var line: List<Size> = [species]
  while lineage.species[line[line.size - 1]].parent is some(parent) {
    invariant every id in line { id < lineage.species.size }
    decreases line[line.size - 1]

    line.push(parent)
  }

  line
}
