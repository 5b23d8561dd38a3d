// The Last Clean Towel: fold one towel so that every cook gets a clean patch of it.
import site
import ./art/linen { Patterns }
import ./state/game
import ./state/motion
import ./views/chart { Chart }
import ./views/closing { Closing }
import ./views/order { Order }
import ./views/rail { Rail }
import ./views/stage { Stage }
import ./views/tools { Tools }

const config = site.Config { base: "./" }

view Page() {
  <div class="kitchen dark">
    <Patterns/>
    <header class="wall"><h1>"The Last Clean Towel"</h1><Rail/></header>
    if game.service.is_over() and motion.pose is none { <Closing/> } else { <Counter/> }
  </div>
}

view Counter() {
  <main class="counter">
    if game.service.ticket() is some(ticket) { <Order ticket={ticket}/> }
    <section class="bench" aria-label="The counter"><Stage/><Tools/></section>
    <Chart/>
  </main>
}
