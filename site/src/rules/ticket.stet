// What the cooks ask for.
import ./grid { Area }

pub table Cook | title: Str | station: Str {
  odile        | "Odile"    | "sauces"
  bashir       | "Bashir"   | "the range"
  wen          | "Wen"      | "pastry"
}

// A wet mess prints, and so does every print of it, until it dries. A dry one never prints.
pub table Mess | title: Str   | is_wet: Bool | color: Literal {
  tomato       | "tomato"     | true         | "#d9361c"
  pesto        | "pesto"      | true         | "#4f8f1f"
  wine         | "red wine"   | true         | "#921746"
  curry        | "curry"      | true         | "#e5a800"
  gravy        | "gravy"      | true         | "#874d1e"
  mint         | "mint sauce" | true         | "#12998a"
  blueberry    | "blueberry"  | true         | "#4a3aa8"
  caramel      | "caramel"    | true         | "#ea7412"
  scorch       | "scorch"     | false        | "#2e2622"
  cocoa        | "cocoa"      | false        | "#6d4034"
}

claim every mess: Mess { mess.is_wet == (mess is not :scorch | :cocoa) }

// `soak` is the number of layers that the mess goes right through.
pub table Job | cook: Cook | mess: Mess | soak: Int | is_hot: Bool {
  ladle       | :odile     | :tomato    | 1         | false
  rim         | :odile     | :pesto     | 0         | false
  glass       | :odile     | :wine      | 2         | false
  pot         | :odile     | :curry     | 1         | true
  skillet     | :bashir    | :scorch    | 0         | true
  tin         | :bashir    | :gravy     | 0         | true
  board       | :bashir    | :mint      | 1         | false
  coulis      | :wen       | :blueberry | 0         | false
  dusting     | :wen       | :cocoa     | 0         | false
  sugar       | :wen       | :caramel   | 0         | true
  tray        | :wen       | :scorch    | 0         | true
}

// Whatever soaks is wet, so it always prints on the face beneath the soaked layers.
claim every job: Job { job.soak == 0 or (job.soak > 0 and job.mess.is_wet) }

// One request, for a clean patch that has at least `layers` under each of its squares.
pub data Ticket { job: Job, width: Int, height: Int, layers: Int }

// A cook will hold the patch either way round.
pub spec fn Ticket.has_size_of(self, patch: Area) -> Bool {
  (across, down) = (patch.right - patch.left, patch.bottom - patch.top)
  min(across, down) == min(@width, @height) and max(across, down) == max(@width, @height)
}

pub fn Ticket.fits(self, patch: Area) -> Bool {
  claim result == @has_size_of(patch)

  (patch.width() == @width and patch.height() == @height)
    or (patch.width() == @height and patch.height() == @width)
}

// The width and height of each way round that the patch can be held.
pub fn Ticket.orientations(self) -> List<(Int, Int)> {
  if @width == @height { [(@width, @height)] } else { [(@width, @height), (@height, @width)] }
}
