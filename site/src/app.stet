// The Last Clean Towel: fold one towel so that every cook gets a clean patch of it.
import site
import widgets/dialog
import ./art/linen { Patterns }
import ./state/commands
import ./state/game
import ./state/motion
import ./state/offer
import ./state/question
import ./views/banquet_rules { BanquetNote }
import ./views/chart { Chart }
import ./views/closing { Closing }
import ./views/order { Order }
import ./views/rail { Rail }
import ./views/stage { Stage }
import ./views/tools { Tools }
import ./views/top_bar { TopBar }
import ./views/unreadable_save { UnreadableSaveNotice }
import ./views/unsaved { UnsavedNotice, UnsavedTag }

const config = site.Config { base: "./" }

// Neither a hint nor "Start over" takes back a move unless the player has agreed to it.
claim before game.rewind(_) { dialog.confirm returned true }
claim before game.start_over() { dialog.confirm returned true }
claim before game.give_way() { dialog.confirm returned true }

// Nor does either act on a yes that has lapsed.
claim before game.rewind(_) { question.ask returned :yes }
claim before game.start_over() { question.ask returned :yes }

// A hint is saved only after a look at the save has found no unsaved move that it would drop.
claim before game.note_hint() {
  any game.outplayed() returned lost { lost.is_empty() }
}

view Page() {
  <div class="kitchen dark" on.keydown={commands.hear(event)}>
    <Patterns/>
    <dialog.ConfirmDialog/>
    <header class="wall">
      <UnreadableSaveNotice/>
      if game.has_unsaved_play { <UnsavedNotice role="alert"/> }
      <TopBar/>
      <Rail/>
      if game.is_banquet and game.service.moves.is_empty() { <BanquetNote/> }
    </header>
    if game.service.is_over() and motion.pose is none {
      <Closing key={game.puzzle.number}/>
    } else {
      <Counter key={game.puzzle.number}/>
    }
    if game.has_unsaved_play { <UnsavedTag/> }
  </div>
}

view Counter() {
  <main class="counter">
    if offer.up is some(number) {
      <Order number={number} ticket={game.puzzle.tickets[number]}/>
    }
    <section class="bench" aria-label="The counter"><Stage/><Tools/></section>
    <Chart/>
  </main>
}
