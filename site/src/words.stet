// The page's sentences about the towel and the tickets.
import ./rules/calendar { PuzzleNumber, day_of, week_of }
import ./rules/grid { Area, Fold }
import ./rules/queue { Queue, patience }
import ./rules/service { Move, Service }
import ./rules/ticket { Cook, Job, Ticket }
import ./rules/towel { Mark, Towel }

// As in "Fold the left 2 columns over".
pub fn fold_name(fold: Fold, bounds: Area) -> Text {
  (flap, _) = fold.split(bounds)
  (count, noun) = if fold.edge.is_upright() {
    (flap.width(), "column")
  } else {
    (flap.height(), "row")
  }

  lifted = if count == 1 { noun } else { "{count} {noun}s" }
  "Fold the {fold.edge.name} {lifted} over"
}

pub fn size_of(ticket: Ticket) -> Text { "{ticket.width} × {ticket.height}" }

// As in "wet, soaks 2 layers".
pub fn habits_of(job: Job) -> Text {
  dampness = if job.mess.is_wet { "wet" } else { "dry" }
  if job.soak == 0 { dampness } else { "{dampness}, soaks {job.soak.with_noun("layer", "layers")}" }
}

pub table plea(job: Job) -> Str {
  :ladle   => "The ladle’s running down my sleeve. Towel, please!"
  :rim     => "There’s a thumbprint on this plate, and it’s green."
  :glass   => "Nobody saw that. Quick, before it reaches the floor."
  :pot     => "It’s boiling over, and the handles are hot!"
  :skillet => "Iron skillet, straight off the flame. Make it thick."
  :tin     => "Roast coming out. Behind you! Hot, and dripping."
  :board   => "The lamb is carved, and the mint sauce is everywhere."
  :coulis  => "The piping bag burst. Don’t look at the ceiling."
  :dusting => "Cocoa to the elbows, and meringues to plate."
  :sugar   => "This sugar has about nine seconds left."
  :tray    => "The soufflés are up. They won’t wait for us."
}

pub fn warning_about(job: Job) -> Text {
  leaves = "Leaves {job.mess.title}"
  if not job.mess.is_wet { return "{leaves}, which is dry and never prints." }
  if job.soak == 0 {
    return "{leaves}, which is wet and prints on whatever it touches."
  }

  "{leaves}, which is wet. It soaks through {job.soak.with_noun("layer", "layers")} and prints on the next."
}

// At a banquet, why any cook who has a ticket waiting can't be served.
pub fn whose_turn(queue: Queue) -> Text {
  waiting = Cook.all.filter(cook => queue.waiting(cook) is not none)
  held_up = waiting.filter(cook => not queue.ahead_of(cook).is_empty())
  first = held_up.first() else return "Anyone who has waited {patience} hand-overs goes next."
  ahead = queue.ahead_of(first)
  "{names_of(ahead)} {if ahead.size == 1 { "is" } else { "are" }} out of patience, so {names_of(held_up)} must wait."
}

fn names_of(cooks: [Cook]) -> Text { cooks.map(cook => cook.title).join(" and ") }

// What the cook thinks of the patch, given how many of its squares are stained or too thin, and how
// many faces it would spoil.
pub fn verdict(has_patch: Bool, stained: Int, thin: Int, spoiled: Int) -> Text {
  if not has_patch { return "The towel is folded too small for this patch." }
  if stained > 0 { return "{squares_are(stained)} stained. Find a fresh face." }
  if thin > 0 { return "{squares_are(thin)} too thin. Fold up more layers." }
  "This patch will do. It will stain {clean_faces(spoiled)}."
}

fn squares_are(count: Int) -> Text { count.with_noun("square is", "squares are") }

fn clean_faces(count: Int) -> Text { count.with_noun("clean face", "clean faces") }

pub fn fold_forecast(spoiled: Int) -> Text {
  if spoiled == 0 {
    "This fold stains nothing clean."
  } else {
    "This fold prints on {clean_faces(spoiled)}."
  }
}

pub fn stains_of(marks: [Mark], towel: Towel) -> Text {
  if marks.is_empty() { return "clean" }
  marks
    .map(mark => "{if towel.has_dried(mark.stain) { "dried " } else { "" }}{mark.stain.mess.title}")
    .join(", ")
}

// How soon a served ticket's sauce dries, in hand-overs.
pub fn drying(left: Int) -> Text {
  if left == 0 { "dried" } else { "dries after {left} more" }
}

// A line for each of a banquet's sauces that's still wet, the first to dry first.
pub fn wet_sauces(service: Service) -> List<Text> {
  service.queue.order.filter_map(number => {
    left = try service.dries_in(number)
    mess = service.queue.tickets[number].job.mess
    if left == 0 { return none }
    "{number + 1}. {mess.title} dries in {left.with_noun("hand-over", "hand-overs")}"
  })
}

// As in "gravy from ticket 2, soaked in".
pub fn story_of(mark: Mark) -> Text {
  how = match mark.cause {
    :wiped => "wiped on"
    :soaked => "soaked in"
    :printed => "printed"
  }

  "{mark.stain.mess.title} from ticket {mark.stain.ticket + 1}, {how}"
}

pub fn praise(folds: Int, par: Int) -> Str {
  if folds < par {
    return "Everyone fed, in fewer folds than the chef. Best not mention it."
  }

  if folds == par { return "Everyone fed, fold for fold with the chef." }
  "Everyone fed, on one towel. The chef did it in fewer folds."
}

pub const star_rule = "A star takes the chef’s folds or fewer, and no hints."

// As in "Friday, week 2".
pub fn puzzle_name(number: PuzzleNumber) -> Text {
  "{day_of(number).title}, week {week_of(number)}"
}

pub fn on_to(next: PuzzleNumber) -> Text {
  if day_of(next) == :banquet { "On to the banquet" } else { "On to {day_of(next).title}" }
}

pub fn address_of(number: PuzzleNumber) -> Href {
  if day_of(number) == :banquet { "?banquet={week_of(number)}" } else { "?evening={number}" }
}

pub fn advice_to(move: Move, service: Service) -> Text {
  match move {
    :fold(fold) => "{fold_name(fold, service.towel.lay.bounds())}."
    :unfold => "Open your last fold."
    :turn_over => "Turn the towel over."
    :hand_over(_) => "Hand over the patch that I’ve marked."
    :serve(ticket, _) => "Hand {service.queue.cook_of(ticket).title} the patch that I’ve marked."
  }
}

pub fn cost_of_going_back(moves: Int) -> Text {
  "This takes back {moves.with_noun("move", "moves")}, and the chef may have missed a way to finish from here."
}

pub fn cost_of_giving_way(outplayed: [PuzzleNumber]) -> Text {
  "Another tab has played on in {outplayed.map(puzzle_name).join(" and ")}, so your unsaved moves there will be lost."
}

pub fn shortage(clean: Int, needed: Int) -> Text {
  "The towel has {clean_faces(clean)}, and the cooks need {needed}. Undo, or ask for a hint."
}
