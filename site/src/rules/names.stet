import ./chain { Chain }
import ./lineage { Lineage }

// Islands are named as storms are, so the alphabet gives their birth order.
const islands = [
  "Alba", "Brisa", "Coral", "Duna", "Espuma", "Faro", "Garza", "Humo", "Iris", "Jade", "Kelp",
  "Luna", "Marea", "Nube", "Ola", "Perla", "Quilla", "Roca", "Sol", "Trueno", "Uva", "Vela",
  "Wenman", "Xana", "Yuca", "Zafiro",
]

pub fn island_name(island: Size) -> Str { islands[island] }

// Every volcano has a name, and an older one's comes first in the alphabet.
pub proof fn named_in_birth_order(chain: Chain) {
  claim chain.volcanoes.size <= islands.size
  claim every id in 0..chain.volcanoes.size { Int(island_name(id)[0]) == Int('A') + id }
}

// A species is named for its island of origin and its way of life.
pub fn species_name(lineage: Lineage, id: Size) -> Text {
  require id < lineage.species.size
  claim never panics

  species = lineage.species[id]
  "{island_name(species.origin)} {species.food.bird}"
}
