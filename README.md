# The Last Clean Towel

A folding puzzle, in HTML and SVG. Three cooks have to get through dinner with one kitchen towel. Each ticket needs a clean patch on top of it, and a hot pan needs several layers too. Wet sauce prints on whatever it's folded against. At closing time the towel opens out into a mirrored record of the evening.

    stet run --watch    # serves it at http://127.0.0.1:8080
    stet test           # some of the tests need Chromium
    stet release        # writes the site to site/dist

It's written in Stet, whose pages are experimental. It has been tried only in Chromium.

## Playing

- **Fold** by dragging the cloth, or by clicking an arrow beside it. Turning it over and unfolding are free.
- **Click a square** to move the patch, and then **hand it** to the cook.
- The **stain chart** shows both sides, each face's list of stains, and what your next move would spoil.
- **Undo** goes all the way back. **Hint** gives the next move, or a ticket to go back to.
- Match the chef's number of folds for a star. "How to play" lists the keys.

There are 52 weeks of evenings, and each week gets harder from Monday to Sunday. An address such as `?evening=12` gives everyone the same tickets. Your games are kept in the browser. If two tabs play the same evening, the later move is the one that's kept.

## The rules

A *face* is one side of one square.

1. Every face keeps its own list of stains, and nothing comes off.
2. A fold takes all the layers. Each face then gains the wet stains of the face that's pressed against it. Sauce stays wet all evening, and so do its prints. Scorch and cocoa are dry, and never spread.
3. A wipe stains the top of the patch, and both sides of as many layers as its ticket says that it soaks. If it soaks, it also prints on the face beneath those.
4. A cook takes a patch of the right size, either way round, if it's clean on top and thick enough under every square.
5. Each evening's tickets are written down from a chef's own folds, so it can always be finished.

## What's proved

These hold for every call that returns. The claims are in site/src/rules.

- No move removes a stain, and a move that's refused changes nothing. Turning over and unfolding change no face's stains.
- After a fold, a face has just the stains that it had and the wet ones of the face that's pressed against it. So a clean face that ends up outside, or against clean cloth, stays clean.
- A wipe adds its ticket's stain to just the faces in rule 3, and changes no others.
- A cook is served just when rule 4 is met.
- A flap lands upside down and on top, with its layers reversed, and no two squares are ever in the same place.
- An evening's best towel is never replaced by one that took more folds.

Those claims share a few short definitions with the code: which spots a fold lifts and where it mirrors them, counting a pile's layers, and whether a patch has a ticket's size. The definitions are only tested.

## What's checked on every call

The chef's route is played under the real rules before an evening is shown, and so is a hint's route before it's offered. It's proved that neither check can be skipped.

## What's only tested

- That the generator succeeds. All 364 evenings are made and played through.
- That unfolding puts the squares back, and that the cloth never tears. Generated games are compared with a plain model that stacks piles of faces.
- Whether a stain is listed as wiped, soaked or printed.
- That the hint finds a way when there is one. Its search is limited, so it can send you back from a position that could still be won. The chef's number of folds isn't always the least possible, either.
- Everything that's drawn or counted on the page, and dragging, touch, the keys and saving.

## The code

| In site/src | |
|-|-|
| rules/ | The towel, the tickets, the generator and the hint's search. It has no vars or views. |
| state/ | The game in play, the pointer, the animation, the hint and the keys. |
| art/ | The cloth, the stains and the cooks, and the geometry of the stage. |
| views/ | The parts of the page, each with its styles. |

The page uses Stet's look, icons, dialogs and shortcuts. It leaves out extra/undo, which keeps its steps in memory, because here Undo replays the saved moves and so outlasts a reload. It leaves out extra/data_table, because the stain chart is a map of the towel with no rows to sort or filter, and tooltips, because the forecasts and lists of stains have to show on a touch screen too.
