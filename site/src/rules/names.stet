import ./lineage { Lineage }

// Islands are named as storms are, so the alphabet gives their birth order.
const islands = [
  "Alba", "Brisa", "Coral", "Duna", "Espuma", "Faro", "Garza", "Humo", "Iris", "Jade", "Kelp",
  "Luna", "Marea", "Nube", "Ola", "Perla", "Quilla", "Roca", "Sol", "Trueno", "Uva", "Vela",
  "Wenman", "Xana", "Yuca", "Zafiro",
]

pub fn island_name(island: Size) -> Str { islands[island] }

// A species is named for its island of origin and its way of life.
pub fn species_name(lineage: Lineage, id: Size) -> Text {
  species = lineage.species[id]
  "{island_name(species.origin)} {species.food.bird}"
}
