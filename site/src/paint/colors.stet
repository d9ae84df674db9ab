// Colors that the canvas and the page's markup share.
import ../rules/food { Food }

pub table habitat_color(food: Food) -> Literal {
  :seeds   => "#d3c07c"
  :cactus  => "#a9bc62"
  :insects => "#62a552"
  :fruit   => "#2c8052"
  :nectar  => "#b9a9c4"
}

pub const beach_color: Literal = "#f6e9c0"

// Each species' hue is a golden angle on from the last, so those that live together look unalike.
pub fn species_hue(species: Size) -> Int { (42 + species * 1375 / 10) % 360 }
