// How a design is saved. The order of the fields matters as well as their names, since the browser
// spends room on a spare copy of any save that the page wouldn't write back just as it was.
part of design

data SavedDesign {
  motifs: List<Motif>,
  chosen: Int,
  cloth_color: Color,
  dyes: List<Dye>,
  tolerance: Tolerance,
  weight: Weight = 700,
  stock: Stock = Stock {},
  removed: List<Dye> = [],
  undone_ids: List<Text> = [],
} where 0 <= chosen < motifs.size and dyes.size <= most_dyes

pub Design is Json

pub Design is StandIn {
  fn stand_in(self) -> SavedDesign {
    SavedDesign {
      motifs: @motifs,
      chosen: @chosen,
      cloth_color: @cloth_color,
      dyes: @shelf.dyes,
      tolerance: @tolerance,
      weight: @weight,
      stock: @stock,
      removed: @shelf.removed,
      undone_ids: @shelf.undone_ids,
    }
  }

  fn from_stand_in(take saved: SavedDesign) -> Design? {
    SavedDesign {
      motifs,
      chosen,
      cloth_color,
      dyes,
      tolerance,
      weight,
      stock,
      removed,
      undone_ids,
    } = take saved

    shelf = Shelf.from_saved(dyes, removed, undone_ids)
    Design { motifs, chosen, cloth_color, shelf, tolerance, weight, stock }
  }
}
