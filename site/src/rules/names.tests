import ./ecology
import ./shove { Shove }

expect islands.map(name => name[0]) == "ABCDEFGHIJKLMNOPQRSTUVWXYZ".bytes

test "no two species have the same name" (shove: Shove) {
  lineage = ecology.play_out(shove)
  names = List.filled_by(lineage.species.size, id => species_name(lineage, id))
  expect names[0] == "Alba ground finch" and Set.of(names).size == names.size
}
