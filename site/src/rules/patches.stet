// Helps the player to choose a patch. None of this decides whether a cook takes it.
import ./grid { Area, Spot }
import ./service { objection }
import ./ticket { Ticket }
import ./towel { Towel }

pub fn is_stained(towel: Towel, spot: Spot) -> Bool { not towel.is_clean(towel.lay.pile(spot)[0]) }

pub fn is_thin(towel: Towel, spot: Spot, ticket: Ticket) -> Bool {
  towel.lay.layers_at(spot) < ticket.layers
}

pub fn is_unfit(towel: Towel, spot: Spot, ticket: Ticket) -> Bool {
  is_stained(towel, spot) or is_thin(towel, spot, ticket)
}

// Every patch of the ticket's size, whether or not it's any good.
fn patches_for(towel: Towel, ticket: Ticket) -> List<Area> {
  bounds = towel.lay.bounds()
  ticket.orientations()
    .flat_map(((width, height)) => bounds.spots().map(corner => Area.at(corner, width, height)))
    .filter(patch => bounds.encloses(patch))
}

// The patch that's closest to being acceptable. It's none if the towel is folded too small.
pub fn likeliest(towel: Towel, ticket: Ticket) -> Area? {
  patches_for(towel, ticket).min_by(
    patch => (
      patch.spots().count(spot => is_unfit(towel, spot, ticket)),
      patch.spots().count(spot => is_stained(towel, spot)),
    )
  )
}

// The patch that someone means by pointing at (x, y). It covers that square if any patch can. After
// that, an acceptable patch comes first, and then one that lies the same way as `current`.
pub fn pointed_at(towel: Towel, ticket: Ticket, current: Area, x: F64, y: F64) -> Area? {
  spot = Spot { x: try x.floor().to_int(), y: try y.floor().to_int() }
  if not towel.lay.bounds().has(spot) { return none }
  patches_for(towel, ticket).min_by(
    patch => (
      not patch.has(spot),
      objection(towel, patch, ticket) is not none,
      patch.width() != current.width(),
      distance(patch, x, y),
    )
  )
}

// The nearest patch that lies the other way round, if there's room for one.
pub fn rotated(towel: Towel, ticket: Ticket, current: Area) -> Area? {
  (x, y) = (F64(current.left + current.right) / 2.0, F64(current.top + current.bottom) / 2.0)
  patches_for(towel, ticket)
    .filter(patch => patch.width() != current.width())
    .min_by(patch => (objection(towel, patch, ticket) is not none, distance(patch, x, y)))
}

// The square of the distance to a patch's middle, in hundredths.
fn distance(patch: Area, x: F64, y: F64) -> Int {
  (across, down) =
    (F64(patch.left + patch.right) / 2.0 - x, F64(patch.top + patch.bottom) / 2.0 - y)
  (100.0 * (across * across + down * down)).to_int_clamped(0, 1_000_000)
}
