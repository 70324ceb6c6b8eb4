# The Way Grandmother Built

Lay out a small hamlet by hand. The children note which tiles sit beside which, write those customs on a card, and build the next district themselves. Correct them, and your handwritten amendment is passed down. After six generations the town has a family style, and a red thread leads from any tile they laid to the example that inspired it.

It's a web page that draws on a 2D canvas, written in Stet. Stet's pages are experimental, and this one has only been tried in Chromium.

    stet run --watch    # serves the page, and prints its address (needs Node 22.15 or later)
    stet test           # runs the tests, of which the page's need Chromium
    stet prove          # proves the claims
    stet release        # writes the site to site/dist

## How to play

1. Pick a tile, and click or drag on the land. Or start from one of the sketches.
2. Press **Let the children build**, and watch them, or hurry them.
3. Put a tile on a green where they ask for help, or over anything of theirs that you dislike.
4. **Hand down the card**, until six generations have built. Then save a postcard.

The **Trace** tool, or a click on a line of the card, shows what came from what. The wheel or a pinch zooms, and once the hamlet is handed on, a drag moves the map. Help lists the keys. The town is kept in your browser.

## The rules, and what's proved

These are proved of the functions in `site/src/rules`, for every call that returns. No other code can change a town, though the page can swap one for another, as Undo and New town do.

- **Builders use only pairings that you showed them.** A tile that they lay has an example for its pairing with each tile beside it. Every example is a tile of yours and one that stood beside it when the town was handed on.
- **They favor the more frequent pairings.** They draw from a hat. Each tile that fits is in it as many times as its pairings with the neighbors have been seen. That the page draws fairly isn't proved or tested, and rests on Stet's random numbers.
- **They leave a green exactly when nothing fits.** Their asking for help is only tested.
- **A tile that you placed is never changed** by building, correcting or handing on.
- **A correction adds one amendment, and later generations inherit its pairings.** No example is ever dropped.
- **Each tile that the builders laid can be traced** to the example that they drew from the hat.
- **Each line of the card has the right count** of examples, and the commonest comes first.

These are only tested:

- Each shared side is counted once, and the builders fill every district. Generated games are compared with a separate model.
- The card leaves no pairing out. An example's list of copies, the family style and its figures are right.
- The page itself: its words, what the canvas shows at sample pixels, the pointer, the keyboard, Undo, saving, and two tabs at once.

## Where the brief was silent

- Plots have six sides, so that six districts fit round the hamlet. A pairing has no direction.
- You can rearrange the hamlet until you hand it on, which takes at least two tiles that touch. After that, not even you can replace a tile of yours, except by Undo, which lasts until a reload.
- The tiles that a new town or a sketch starts with count as yours. The first builders fill whatever you leave bare.
- You correct once the builders are done, in any district so far. The next generation learns from the map as you hand it on, so a pairing that only lasted from one correction to the next teaches nothing.
- A correction adds examples, and forbids nothing.
- A green isn't a tile, so it teaches nothing and limits nothing. You may leave it. With only greens beside a plot, builders may copy any example.
- Builders don't look ahead. When they did, they almost never needed help.
- A save that's damaged, or that breaks the claims on `Town`, gives way to a new town.

## The code

| In `site/src` | |
|-|-|
| `rules/` | The town and its claims, with no vars or views. Start with `town.stet` and `customs.stet`. |
| `state/` | The saved game, the tool in hand, the trace, the camera and the input |
| `art/` | All that's painted on the canvas |
| `views/` | The markup, including the pen strokes of Grandmother's handwriting |
| `chapters.stet`, `words.stet`, `provenance.stet` | Names and sentences |

The page uses Stet's look, icons, dialog, toasts, tabs, tooltips and shortcuts, with extra/undo, extra/gestures and extra/zoomable's buttons. It leaves out three parts that might have fitted:

- extra/zoomable's frame pans on a drag, and here a drag also has to paint. The canvas is redrawn at each scale too, so that it stays sharp.
- extra/data_table is for sorting and filtering columns, and the card is a short list of buttons in a fixed order.
- extra/panes is for resizing, and the card needs only one width.
