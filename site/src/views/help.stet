// How to play. The pictures are made by the game's own rules.
import widgets/dialog
import widgets/shortcuts
import ../art/linen { Sheet, unit }
import ../rules/grid { Area, Fold, Spot }
import ../rules/lay { Cloth }
import ../rules/ticket { Mess }
import ../rules/towel { Towel, Wipe }
import ../state/commands
import ../words
import ./banquet_rules { BanquetRules }

fn wiped(towel: Towel, ticket: Size, mess: Mess, x: Int, soak: Int = 0) -> Towel {
  towel.wiped(Wipe { ticket, mess, patch: Area.at(Spot { x, y: 0 }, 1, 2), soak })
}

const stained = wiped(Towel(Cloth { columns: 4, rows: 2 }), 0, :tomato, 0)
const scorched = wiped(stained.folded(Fold { edge: :right, line: 2 }), 1, :scorch, 1)

pub view HelpDialog(on.close) {
  <dialog.Dialog class="help" aria-label="How to play" on.close={on.close()}>
    <h2 tabindex="-1" autofocus>"Three cooks, one towel"</h2>
    <ol>
      <Lesson towel={stained} title="Hand over a clean patch">
        "Each ticket needs a clean patch on top of the towel, either way round. The cook leaves a stain on it."
      </Lesson>
      <Lesson towel={scorched} title="Fold for a fresh face">
        "Drag the cloth, or click an arrow, to fold along the grid. A hot pan needs several layers under its whole patch."
      </Lesson>
      <Lesson towel={scorched.laid_flat()} title="Mind what touches">
        "Wet sauce prints on any cloth that’s pressed against it, and its prints are wet too. Some sauces also soak through. Dry marks stay put."
      </Lesson>
    </ol>
    <p>
      "Every evening can be finished, because the chef has already done it. Only folds count toward your score, and Undo is free. {words.star_rule}"
    </p>
    <h3>"Each week ends with a banquet, where three things change"</h3>
    <BanquetRules/>
    <details class="wide-only">
      <summary>"Keys"</summary>
      <shortcuts.Sheet commands={commands.all}/>
      <p>"While the towel has the focus, the arrow keys move the patch and Enter hands it over."</p>
    </details>
    <footer><button class="primary" on.click={on.close()}>"Yes, chef"</button></footer>
  </dialog.Dialog>
}

view Lesson(towel: Towel, title: Str, children: view()) {
  live area = towel.lay.bounds()

  <li>
    <svg viewBox="{(@area.left + @area.right) * unit / 2 - 225} -25 450 250" aria-hidden="true">
      <Sheet towel={towel} area={@area}/>
    </svg>
    <h3>{title}</h3>
    <p>children()</p>
  </li>
}
