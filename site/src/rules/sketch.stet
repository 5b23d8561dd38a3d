// A quick sketch of the stains, for searching. It only knows whether each face is clean, dry or
// wet. Whatever a search proposes from it is then played on the real towel, which decides.
import ./grid { Area, Spot }
import ./lay { Cloth }
import ./queue { Rules }
import ./service { Service }
import ./shape { Shape, face_number }
import ./ticket { Job, Ticket }
import ./towel { Stain }

// A face goes by its wettest stain. A tacky one still prints, but dries at the next hand-over.
type Soil = clean | dry | tacky | wet

fn wetter(a: Soil, b: Soil) -> Soil {
  if Int(a) > Int(b) { a } else { b }
}

pub type Sketch { rules: Rules, faces: List<Soil> }

pub fn Sketch.fresh(rules: Rules, cloth: Cloth) -> Sketch {
  Sketch { rules, faces: List.filled(2 * cloth.squares(), Soil.clean) }
}

pub fn Sketch.of(service: Service) -> Sketch {
  var sketch = Sketch.fresh(service.queue.rules, service.towel.cloth)
  for face in service.towel.cloth.faces() {
    edit soil = sketch.faces[face_number(face)]
    for mark in service.towel.marks(face) { soil = wetter(soil, soil_of(mark.stain, service)) }
  }

  sketch
}

fn soil_of(stain: Stain, service: Service) -> Soil {
  if not service.towel.is_wet(stain) { return :dry }
  if service.dries_in(stain.ticket) == 1 { :tacky } else { :wet }
}

// How badly used the towel is. A wet face counts for more than a dry one, as it can still print.
pub fn Sketch.damage(self) -> Int {
  @faces.sum(soil => match soil {
    :clean => 0
    :dry => 3
    :tacky | :wet => 4
  })
}

pub fn Sketch.clean_faces(self) -> Size { @faces.count(soil => soil == :clean) }

// The damage of a towel that's wet all over.
pub fn Sketch.ruined(cloth: Cloth) -> Int { 4 * cloth.faces().size }

// Every patch of this shape that would satisfy the ticket. Folding never stains an outer face, so
// this needn't press the piles first.
pub fn Sketch.patches(self, shape: Shape, ticket: Ticket) -> List<Area> {
  var found = List<Area>()
  for (width, height) in ticket.orientations() {
    for y in shape.bounds.top..=shape.bounds.bottom - height {
      for x in shape.bounds.left..=shape.bounds.right - width {
        patch = Area.at(Spot { x, y }, width, height)
        if @offers(shape, patch, ticket.layers) { found.push(patch) }
      }
    }
  }

  found
}

fn Sketch.offers(self, shape: Shape, patch: Area, layers: Int) -> Bool {
  for y in patch.top..patch.bottom {
    for x in patch.left..patch.right {
      pile = shape.pile(x, y)
      if pile.size < 2 * layers or @faces[pile[0]] != :clean { return false }
    }
  }

  true
}

// The stains once the towel has been folded into this shape.
pub fn Sketch.pressed(self, shape: Shape) -> Sketch {
  var faces = copy @faces
  for pile in shape.piles {
    for i in 1..pile.size - 1 by 2 {
      soil = wetter(faces[pile[i]], faces[pile[i + 1]])
      if soil is :tacky | :wet {
        faces[pile[i]] = soil
        faces[pile[i + 1]] = soil
      }
    }
  }

  Sketch { rules: @rules, faces }
}

pub fn Sketch.wiped(self, shape: Shape, patch: Area, job: Job) -> Sketch {
  var faces = if @rules == :banquet { @faces.map(aged) } else { copy @faces }
  reach = if job.mess.is_wet { 2 * job.soak + 1 } else { max(1, 2 * job.soak) }
  for y in patch.top..patch.bottom {
    for x in patch.left..patch.right {
      pile = shape.pile(x, y)
      for face in pile[..min(reach, pile.size)] {
        faces[face] = wetter(faces[face], if job.mess.is_wet { :wet } else { :dry })
      }
    }
  }

  Sketch { rules: @rules, faces }
}

// What a banquet's hand-over does to the stains that were there before it.
table aged(soil: Soil) -> Soil {
  :clean         => :clean
  :dry or :tacky => :dry
  :wet           => :tacky
}

// One way to serve a ticket: a shape, by its place in a list, and a patch of it.
pub data Way { shape: Size, patch: Area, after: Sketch }

// Damage matters most, and after that the number of folds.
pub fn Way.cost(self, shapes: [Shape]) -> Int {
  @after.damage() + 2 * shapes[@shape].recipe.folds.size
}

// Every way that these shapes can serve the ticket.
pub fn Sketch.ways(self, shapes: [Shape], ticket: Ticket) -> List<Way> {
  var ways = List<Way>()
  for index, shape in shapes {
    patches = @patches(shape, ticket)
    if patches.is_empty() { continue }
    pressed = @pressed(shape)
    for patch in patches {
      ways.push(Way { shape: index, patch, after: pressed.wiped(shape, patch, ticket.job) })
    }
  }

  ways
}

pub fn Sketch.can_serve(self, shapes: [Shape], ticket: Ticket) -> Bool {
  shapes.any(shape => not @patches(shape, ticket).is_empty())
}
