// How a species' ancestors came from Alba to its island of origin.
import ./crossing { Crossing, crossing_from, is_flown }
import ./lineage { Lineage }

// The flights of a species' own ancestors, flock by flock, oldest first.
pub fn flights(lineage: Lineage, species: Size) -> List<Crossing> {
  require species < lineage.species.size
  claim never panics
  claim terminates
  claim any id, flock in lineage.flocks {
    flock.species == species
      and flock.from == lineage.species[species].born
      and result == inherited(lineage, id)
  }

  // It's unbroken, from Alba to the species' island of origin, and over by the species' birth.
  claim leads(result, 0, lineage.species[species].origin)
  claim every flight in result {
    is_flown(lineage, flight) and flight.tick <= lineage.species[species].born
  }

  kind = lineage.species[species]
  var id = lineage.flocks.find_where(
    flock => flock.species == species and flock.island == kind.origin and flock.from == kind.born
  ) else panic("a species begins as a flock")
  var found = List<Crossing>()
  spec first = id
  while lineage.flocks[id].source is some(source) {
    invariant id < lineage.flocks.size
      and inherited(lineage, first) == inherited(lineage, id) + found
    invariant leads(found, lineage.flocks[id].island, kind.origin)
    invariant lineage.flocks[id].from <= kind.born
    invariant every flight in found {
      is_flown(lineage, flight) and lineage.flocks[id].from < flight.tick <= kind.born
    }

    decreases id

    (flock, elder) = (lineage.flocks[id], lineage.flocks[source])
    if elder.island != flock.island { found.insert(0, crossing_from(lineage, elder, id)) }
    id = source
  }

  found
}

// A flock has the flights of the one that it came from, and then its own, if it flew.
spec fn inherited(lineage: Lineage, id: Size) -> [Crossing] {
  decreases id

  flock = lineage.flocks.get(id) else return []
  source = flock.source else return []
  if source >= id { return [] }
  elder = lineage.flocks[source]
  inherited(lineage, source)
    + if elder.island == flock.island { [] } else { [crossing_from(lineage, elder, id)] }
}

// Each flight leaves, later, from where the one before landed.
spec fn leads(flights: [Crossing], start: Size, end: Size) -> Bool {
  if flights.is_empty() { return start == end }
  flights[0].from == start and flights[flights.size - 1].to == end and every at in 1..flights.size {
    flights[at].from == flights[at - 1].to and flights[at].tick > flights[at - 1].tick
  }
}
