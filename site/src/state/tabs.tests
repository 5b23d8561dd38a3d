// Two tabs play while the storage fills and empties, and are compared with a plain account of who
// has which moves.
import json
import random
import test_tabs { BrowserTab, css, open_tab }
import ../helpers { go_to, open_at_last_ticket, says_it_cant_save, stored_save }
import ../rules/calendar { banquet_in }
import ../rules/logbook { Logbook }
import ../rules/patches
import ../rules/puzzle { Puzzle }
import ../rules/service { Move, Service }

with test_tabs

const puzzles: List<Puzzle> = [Puzzle(1), Puzzle(2), Puzzle(banquet_in(1))]

table Deed  | keys: Str {
  turn_over | "t"
  unfold    | "u"
  hand_over | "s"
  undo      | "z"
  switch    | ""
}

// Each puzzle's moves, and whether it has ever been finished.
data Games { moves: List<List<Move>>, is_won: List<Bool> = [false, false, false] }

// `seen` is the save as the tab last saw it, and `held` is that with the tab's own moves since. It
// switches between Monday and the `other` of the three games.
data Player { tab: BrowserTab, day: Int, other: Int, shown: Service, seen: Games, held: Games }

fn game_of(games: Games, day: Int) -> Service { puzzles[day].after(games.moves[day]) }

// It's none if the key does nothing here.
fn after(game: Service, deed: Deed) -> Service? {
  move: Move = match deed {
    :turn_over => :turn_over
    :unfold => :unfold
    :hand_over => {
      number = try game.queue.choices().first()
      game.offer(number, try patches.likeliest(game.towel, game.queue.tickets[number]))
    }
    :undo => return game.rewound(try Size.of(game.moves.size - 1))
    :switch => return none
  }

  var next = copy game
  if next.play(move) { next } else { none }
}

// A tab's own game stands, unless the saved one has a move that the tab has never had.
fn Player.look_at(edit self, saved: Games) {
  for day, theirs in saved.moves {
    is_own = @held.moves[day] != @seen.moves[day]
    is_known = @held.moves[day].starts_with(theirs) or @seen.moves[day].starts_with(theirs)
    if not (is_own and is_known) { @held.moves[day] = theirs }
    @held.is_won[day] = @held.is_won[day] or saved.is_won[day]
  }

  @seen = saved
}

// Returns whether there were moves to take up.
fn Player.catch_up(edit self) -> Bool {
  if @shown.moves.starts_with(@held.moves[@day]) { return false }
  @shown = game_of(@held, @day)
  true
}

fn Player.switch_puzzle(edit self) {
  if @day == 0 { @tab.forward() } else { @tab.back() }
  @day = @other - @day
  @shown = game_of(@held, @day)
}

// The tab is on Monday, with the other game next in its history.
fn player_in(tab: BrowserTab, other: Int, saved: Games) -> Player {
  tab.set_frame_rate(4)
  go_to(tab, if other == 1 { :tuesday } else { :banquet })
  tab.back()
  Player { tab, day: 0, other, shown: game_of(saved, 0), seen: saved, held: saved }
}

fn stored_games(tab: BrowserTab) -> Games {
  logbook = json.decode<Logbook>(stored_save(tab) else "")
  Games {
    moves: puzzles.map(puzzle => logbook.moves_in(puzzle.number)),
    is_won: puzzles.map(puzzle => logbook.best_in(puzzle.number) is not none),
  }
}

test "a move with room saves all that its tab holds, and never an unseen move" {
  set_time_limit(3m)
  seed = each(1..=14)
  var rng = random.new(seed)
  route = puzzles[0].route
  var saved = Games { moves: [route[..route.size - 1], [], []] }
  var players = [open_at_last_ticket(1), open_tab("/?evening=1")].map(
    tab => player_in(tab, if seed <= 10 { 1 } else { 2 }, saved)
  )
  for _ in 0..60 {
    (deed, is_full) = (Deed.all[rng.below(Deed.all.size)], rng.below(2) == 0)
    edit player = players[rng.below(2)]
    player.tab.set_storage_full(is_full)
    if deed == :switch { player.switch_puzzle() } else { player.tab.press(deed.keys) }
    if after(player.shown, deed) is some(next) {
      player.look_at(saved)
      if not player.catch_up() {
        player.held.moves[player.day] = next.moves
        if next.is_over() { player.held.is_won[player.day] = true }
        player.shown = next
      }

      if not is_full { saved = player.held }
      expect player.held == saved or says_it_cant_save(player.tab)
      expect is_full or not says_it_cant_save(player.tab)
    }

    for edit other in players {
      // A tab that has failed to save looks at the save again only when it next moves.
      if not says_it_cant_save(other.tab) {
        other.look_at(saved)
        _ = other.catch_up()
      }

      expect other.tab.count(css(".stamp")) == other.shown.served
      expect stored_games(other.tab) == saved
    }
  }
}
