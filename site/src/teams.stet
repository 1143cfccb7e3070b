// The four teams, and the part of the whale that each of them eats.

pub table Food | label: Str {
  flesh        | "Flesh"
  scraps       | "Scraps"
  bone         | "Bone"
  oil          | "Bone oil"
}

// The teams are listed in the order in which they arrive.
pub table Team | label: Str          | nickname: Str | food: Food {
  hagfish      | "Hagfish"           | "Hagfish"     | :flesh
  bristles     | "Bristle worms"     | "Bristles"    | :scraps
  borers       | "Bone-boring worms" | "Borers"      | :bone
  mats         | "Bacterial mats"    | "Mats"        | :oil
}
