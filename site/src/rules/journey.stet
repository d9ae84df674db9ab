// How a species' ancestors came from Alba to its island of origin.
import ./census { Crossing, crossing_from }
import ./lineage { Lineage }

// The flights of a species' own ancestors, flock by flock, oldest first.
pub fn flights(lineage: Lineage, species: Size) -> List<Crossing> {
  require species < lineage.species.size

  kind = lineage.species[species]
  var id = lineage.flocks.find_where(
    flock => flock.species == species and flock.island == kind.origin and flock.from == kind.born
  ) else panic("a species begins as a flock")
  var found = List<Crossing>()
  while lineage.flocks[id].source is some(source) {
    (flock, elder) = (lineage.flocks[id], lineage.flocks[source])
    if elder.island != flock.island { found.insert(0, crossing_from(elder, flock)) }
    id = source
  }

  found
}
