// What the worms and the rocks are called, and their colors.

const worm_names: List<Text> = [
  "Ada", "Bo", "Cleo", "Dot", "Eli", "Fern", "Gus", "Hal",
  "Ivy", "Jo", "Kit", "Lulu", "Mo", "Nell", "Otto", "Pip",
]

pub table Rock | title: Str | hue: Int {
  coral        | "Coral"    | 345
  amber        | "Amber"    | 36
  violet       | "Violet"   | 275
  moss         | "Moss"     | 130
  azure        | "Azure"    | 212
}

pub fn name_of(worm: Int) -> Text { worm_names[worm] }
pub fn rock_of(rock: Int) -> Rock { Rock.all[rock] }
