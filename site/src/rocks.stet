// Divides the seabed among rocks. A cell can only belong to the rock whose center is nearest.
import random { Rng }
import ./alarm { Worm }
import ./grid { Cell }

// Of several random sets of centers, picks the one that leaves the cells closest to theirs.
pub fn scatter_centers(cells: [Cell], count: Size, edit rng: Rng) -> List<Cell> {
  List
      .filled_by(30, _ => rng.sample(cells, count))
      .min_by(
        centers => cells.sum(cell => cell.distance_to(centers[nearest(centers, cell)]).pow(2))
      )
    else panic("there are no sets of centers")
}

pub fn nearest(centers: [Cell], cell: Cell) -> Size {
  var best: Size = 0
  for rock, center in centers {
    if cell.distance_to(center) < cell.distance_to(centers[best]) { best = rock }
  }

  best
}

// The rock that covers a cell, or none for sand. A rock surrounds each of its worms, and fills the
// way from there to its center, which keeps it in one piece.
pub fn rock_at(centers: [Cell], worms: [Worm], cell: Cell) -> Size? {
  rock = nearest(centers, cell)
  center = centers[rock]
  is_covered = worms.any(worm => {
    gap = worm.cell.distance_to(cell)
    worm.rock == rock
      and (gap <= 1 or gap + cell.distance_to(center) == worm.cell.distance_to(center))
  })

  if is_covered { rock } else { none }
}
