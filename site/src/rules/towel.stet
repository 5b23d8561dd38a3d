// The towel, with the stains on both sides of each of its squares, and the two ways they spread.
import ./grid { Area, Fold, Spot }
import ./lay { Cloth, Face, Lay }
import ./ticket { Mess }

// One square's worth of the mess that a ticket left: the part of `patch` that was on `spot`.
pub data Stain { ticket: Size, mess: Mess, patch: Area, spot: Spot }

pub type Cause = wiped | soaked | printed

// A stain on a face, and how it got there.
pub data Mark { stain: Stain, cause: Cause }

// What a cook does to the patch that they're handed.
pub data Wipe { ticket: Size, mess: Mess, patch: Area, soak: Int }

// A fold that's still in the towel, and how the towel lies once it's opened. The flap is underneath
// if the towel has been turned over since.
pub data Crease { fold: Fold, opened: Lay, is_under: Bool }

data Square { front: List<Mark> = [], back: List<Mark> = [] }

pub type Towel {
  pub readonly cloth: Cloth,
  pub readonly lay: Lay,
  pub readonly creases: List<Crease>,
  // The tickets whose sauce has dried.
  pub readonly dried: List<Size>,
  squares: List<Square>,
}
  claim @squares.size == @cloth.squares() and @lay.places.size == @squares.size
  claim every crease in @creases { crease.opened.places.size == @squares.size }
  // The cloth never tears, and won't when a fold is opened.
  claim @lay.is_untorn(@cloth) and every crease in @creases { crease.opened.is_untorn(@cloth) }
  // Wet sauce never lies against cloth that it hasn't printed on, whichever move brought them
  // there.
  claim every a: Face {
    every b: Face {
      if @lay.are_pressed(a, b) {
        has_printed(marks_on(@squares, a), marks_on(@squares, b), @dried)
      }
    }
  }
  // That's so after an unfold because opening a fold never brings two faces together.
  claim every later, crease in @creases {
    @lay.keeps_contacts_of(crease.opened)
      and every earlier in 0..later { crease.opened.keeps_contacts_of(@creases[earlier].opened) }
  }

spec fn marks_on(squares: [Square], face: Face) -> [Mark] {
  require face.square < squares.size

  if face.side == :front { squares[face.square].front } else { squares[face.square].back }
}

spec fn has_printed(from: [Mark], onto: [Mark], dried: [Size]) -> Bool {
  every stain: Stain {
    if can_print(stain, dried) and has_stain(from, stain) { has_stain(onto, stain) }
  }
}

pub fn Towel.new(cloth: Cloth) -> Towel {
  claim result.cloth == cloth and result.lay == Lay.flat(cloth) and result.creases.is_empty()
  claim result.dried.is_empty()
  claim every face: Face {
    if result.has_face(face) { result.marks(face).is_empty() }
  }

  Towel {
    cloth,
    lay: Lay.flat(cloth),
    creases: [],
    dried: [],
    squares: List.filled(cloth.squares(), Square {}),
  }
}

pub spec fn Towel.has_face(self, face: Face) -> Bool { face.square < @squares.size }

// A face's stains, oldest first.
pub fn Towel.marks(self, face: Face) -> [Mark] {
  if face.side == :front { @squares[face.square].front } else { @squares[face.square].back }
}

// A face can take several pieces of one splash. This gives just the first from each ticket.
pub fn Towel.marks_by_ticket(self, face: Face) -> List<Mark> {
  var firsts = List<Mark>()
  for mark in @marks(face) {
    if not firsts.any(first => first.stain.ticket == mark.stain.ticket) { firsts.push(mark) }
  }

  firsts
}

pub fn Towel.is_clean(self, face: Face) -> Bool { @marks(face).is_empty() }

pub fn Towel.clean_faces(self) -> Size { @cloth.faces().count(face => @is_clean(face)) }

pub fn Towel.is_wet(self, stain: Stain) -> Bool {
  claim result == (stain.mess is not :scorch | :cocoa and not @dried.has(stain.ticket))

  can_print(stain, @dried)
}

// Whether it's sauce that was wet once.
pub fn Towel.has_dried(self, stain: Stain) -> Bool { stain.mess.is_wet and not @is_wet(stain) }

fn can_print(stain: Stain, dried: [Size]) -> Bool {
  stain.mess.is_wet and not dried.has(stain.ticket)
}

fn has_stain(marks: [Mark], stain: Stain) -> Bool { marks.any(mark => mark.stain == stain) }

spec fn has_nothing_twice(marks: [Mark]) -> Bool {
  every later in 0..marks.size {
    every earlier in 0..later { marks[earlier].stain != marks[later].stain }
  }
}

// No face lists a stain twice.
pub spec fn Towel.lists_each_stain_once(self) -> Bool {
  every face: Face {
    if @has_face(face) { has_nothing_twice(@marks(face)) }
  }
}

// The wet stains that a face hasn't got yet, as prints, in the order that the other face has them.
spec fn new_prints(own: [Mark], touching: [Mark], dried: [Size]) -> [Mark] {
  touching
    .filter(mark => can_print(mark.stain, dried) and not has_stain(own, mark.stain))
    .map(mark => Mark { stain: mark.stain, cause: :printed })
}

// Every face has the very list that it had before.
pub spec fn Towel.is_stained_as(self, before: Towel) -> Bool {
  @cloth == before.cloth and every face: Face {
    if before.has_face(face) { @marks(face) == before.marks(face) }
  }
}

// Every face has gained the wet stains of the face that's now pressed against it, and no others.
pub spec fn Towel.is_printed_from(self, before: Towel) -> Bool {
  @cloth == before.cloth and every face: Face {
    every stain: Stain {
      if before.has_face(face) {
        has_stain(@marks(face), stain)
          == (has_stain(before.marks(face), stain)
            or (before.is_wet(stain) and any other: Face {
              @lay.are_pressed(face, other) and has_stain(before.marks(other), stain)
            }))
      }
    }
  }
}

// Folds the towel, and prints every wet stain onto the face that's then pressed against it.
pub fn Towel.folded(self, fold: Fold) -> Towel {
  claim result.lay == @lay.folded(fold) and result.is_printed_from(self) and result.dried == @dried
  claim result.creases == @creases + [Crease { fold, opened: @lay, is_under: false }]

  // The prints go at the end of each list. A face that's on the outside keeps its list as it was.
  claim if @lists_each_stain_once() {
    result.lists_each_stain_once() and every face: Face {
      if @has_face(face) {
        result.marks(face) == match result.lay.facing(face) {
          some(other) => @marks(face) + new_prints(@marks(face), @marks(other), @dried)
          none => @marks(face)
        }
      }
    }
  }

  // Nothing ever comes off.
  claim every face: Face {
    if @has_face(face) { @marks(face).is_prefix_of(result.marks(face)) }
  }

  lay = @lay.folded(fold)
  squares = List.filled_by(@squares.size, square => Square {
    front: @pressed(lay, Face { square, side: :front }),
    back: @pressed(lay, Face { square, side: :back }),
  })

  creases = @creases + [Crease { fold, opened: @lay, is_under: false }]
  Towel { cloth: @cloth, lay, creases, dried: @dried, squares }
}

// The marks that a face has once the towel lies like this.
fn Towel.pressed(self, lay: Lay, face: Face) -> List<Mark> {
  other = lay.facing(face) else return @marks(face)
  with_prints(@marks(face), @marks(other), @dried)
}

fn with_prints(own: [Mark], touching: [Mark], dried: [Size]) -> List<Mark> {
  claim own.is_prefix_of(result)
  claim if has_nothing_twice(own) { has_nothing_twice(result) }
  claim if has_nothing_twice(touching) { result == own + new_prints(own, touching, dried) }
  claim every stain: Stain {
    has_stain(result, stain)
      == (has_stain(own, stain) or (can_print(stain, dried) and has_stain(touching, stain)))
  }

  var marks: List<Mark> = own
  for mark in touching {
    if can_print(mark.stain, dried) and not has_stain(marks, mark.stain) {
      marks.push(Mark { stain: mark.stain, cause: :printed })
    }
  }

  marks
}

pub fn Towel.turned_over(self) -> Towel {
  claim result.lay == @lay.turned_over() and result.is_stained_as(self)
  claim result.creases.size == @creases.size and result.dried == @dried
  claim every i, crease in @creases { result.creases[i].opened == crease.opened.turned_over() }

  creases = @creases.map(crease => Crease {
    fold: crease.fold.turned_over(),
    opened: crease.opened.turned_over(),
    is_under: not crease.is_under,
  })

  Towel { ..self, lay: @lay.turned_over(), creases }
}

// Opens the latest fold. It's none if the towel is flat.
pub fn Towel.unfolded(self) -> Towel? {
  claim (result is none) == @creases.is_empty()
  claim if result is some(towel) {
    towel.is_stained_as(self)
      and towel.dried == @dried
      and towel.lay == @creases[@creases.size - 1].opened
      and towel.creases == @creases[..@creases.size - 1]
  }

  var creases = copy @creases
  crease = try creases.pop()
  Towel { ..copy self, lay: crease.opened, creases }
}

// Opens every fold, and leaves the front up.
pub fn Towel.laid_flat(self) -> Towel {
  claim result.lay == Lay.flat(@cloth) and result.is_stained_as(self) and result.dried == @dried

  Towel { ..self, lay: Lay.flat(@cloth), creases: [] }
}

// Dries a ticket's sauce, on every face at once. It takes no stain off.
pub fn Towel.with_dried(self, ticket: Size) -> Towel {
  claim result.is_stained_as(self) and result.lay == @lay and result.creases == @creases
  claim result.dried == @dried + [ticket]

  Towel { ..self, dried: @dried + [ticket] }
}

// Stains the top of the patch, and whatever the mess reaches beneath it.
pub fn Towel.wiped(self, wipe: Wipe) -> Towel {
  claim result.cloth == @cloth and result.lay == @lay and result.creases == @creases
  claim result.dried == @dried

  // A face gains this stain just if it's within reach, and nothing else changes.
  claim every face: Face {
    if @has_face(face) {
      if is_within_reach(@lay, face, wipe) {
        result.marks(face) == @marks(face) + [mark_left(@lay, face, wipe)]
      } else {
        result.marks(face) == @marks(face)
      }
    }
  }

  squares = List.filled_by(@squares.size, square => Square {
    front: @after_wipe(wipe, Face { square, side: :front }),
    back: @after_wipe(wipe, Face { square, side: :back }),
  })

  Towel { ..self, squares }
}

// Counting faces from the top of a pile, a wipe marks the first, both sides of each layer that it
// soaks through, and if it's wet, the face that those layers rest on.
spec fn is_within_reach(lay: Lay, face: Face, wipe: Wipe) -> Bool {
  require face.square < lay.places.size

  depth = faces_over(lay, face)
  wipe.patch.has(lay.places[face.square].spot)
    and (depth == 0 or depth < 2 * wipe.soak or (depth == 2 * wipe.soak and wipe.mess.is_wet))
}

// The first of those faces is wiped, the ones within the soaked layers are soaked, and the one
// beneath them is printed.
spec fn mark_left(lay: Lay, face: Face, wipe: Wipe) -> Mark {
  require face.square < lay.places.size

  depth = faces_over(lay, face)
  spot = lay.places[face.square].spot
  Mark {
    stain: Stain { ticket: wipe.ticket, mess: wipe.mess, patch: wipe.patch, spot },
    cause: if depth == 0 { :wiped } else if depth < 2 * wipe.soak { :soaked } else { :printed },
  }
}

spec fn faces_over(lay: Lay, face: Face) -> Int {
  require face.square < lay.places.size

  2 * lay.layers_over(face.square) + (if lay.places[face.square].up == face.side { 0 } else { 1 })
}

fn Wipe.stain_on(self, spot: Spot) -> Stain {
  Stain { ticket: @ticket, mess: @mess, patch: @patch, spot }
}

fn Towel.after_wipe(self, wipe: Wipe, face: Face) -> List<Mark> {
  spot = @lay.places[face.square].spot
  if not wipe.patch.has(spot) { return @marks(face) }
  cause = wipe.cause_at(@lay.layers_over(face.square), @lay.is_up(face)) else return @marks(face)
  @marks(face) + [Mark { stain: wipe.stain_on(spot), cause }]
}

fn Wipe.cause_at(self, layers_over: Size, is_up: Bool) -> Cause? {
  if layers_over == 0 and is_up { return :wiped }
  if layers_over < @soak { return :soaked }
  if layers_over == @soak and is_up and @mess.is_wet { return :printed }
  none
}

// A fold never costs the player a clean face that ends up outside, or against clean cloth.
pub proof fn folding_spares_untouched_faces(towel: Towel, fold: Fold, face: Face) {
  require towel.has_face(face) and towel.is_clean(face)

  spec after = towel.folded(fold)
  claim if every other: Face {
    not after.lay.are_pressed(face, other) or towel.is_clean(other)
  } {
    after.is_clean(face)
  }

  if after.marks(face).first() is some(mark) { prove has_stain(after.marks(face), mark.stain) }
}

// Nor does it ever put a dry stain, or one that has dried, on a face that didn't have it.
pub proof fn only_wet_sauce_spreads(towel: Towel, fold: Fold, face: Face, stain: Stain) {
  require towel.has_face(face)
  require stain.mess is :scorch | :cocoa or towel.dried.has(stain.ticket)

  claim has_stain(towel.folded(fold).marks(face), stain) == has_stain(towel.marks(face), stain)
}

// Opening a fold puts every square back, even if the towel has been wiped or turned over since.
pub proof fn unfolding_puts_the_squares_back(towel: Towel, fold: Fold, wipe: Wipe) {
  spec folded = towel.folded(fold)
  claim folded.unfolded() is some(opened)
    and opened.lay == towel.lay
    and opened.creases == towel.creases
  claim folded.wiped(wipe).unfolded() is some(opened) and opened.lay == towel.lay
  claim folded.turned_over().unfolded() is some(opened) and opened.lay == towel.lay.turned_over()
}
