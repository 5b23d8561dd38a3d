// What the towel says about the game, once it's opened out.
import ./service { Service }
import ./towel { Towel }

// The towel lying flat with its front up, and the grid lines that folds have creased it along.
pub data Record { towel: Towel, column_creases: List<Int>, row_creases: List<Int> }

// The record as it stood when this many tickets had been served.
pub fn record_of(service: Service, served: Int) -> Record {
  cloth = service.towel.cloth
  var past = service.rewound(0), columns = Set<Int>(), rows = Set<Int>()
  for move in service.moves {
    if past.served >= served { break }
    _ = past.play(move)

    // Two neighbors lie opposite ways up just when there's a crease between them.
    places = past.towel.lay.places
    for x in 1..cloth.columns {
      if places[x].up != places[x - 1].up { columns.add(x) }
    }

    for y in 1..cloth.rows {
      if places[y * cloth.columns].up != places[(y - 1) * cloth.columns].up { rows.add(y) }
    }
  }

  Record { towel: past.towel.laid_flat(), column_creases: columns.keys(), row_creases: rows.keys() }
}

// The number of faces that a ticket's mess has reached.
pub fn Record.reach_of(self, ticket: Size) -> Size {
  @towel.cloth.faces().count(face => @towel.marks(face).any(mark => mark.stain.ticket == ticket))
}
