# The Way Grandmother Built

Lay out a small hamlet by hand. The children note which tiles sit beside which, write those customs on a card, and build the next district themselves. Correct them, and your handwritten amendment is passed down. After six generations the town has a family style, and a red thread leads from any tile they laid to the example that inspired it.

It's a web page that draws on a 2D canvas, written in Stet. Stet's pages are experimental, and this one has only been tried in Chromium.

    stet run --watch     # serves the page, and prints its address (needs Node 22.15 or later)
    stet test --scripts  # runs the tests, which need Chromium and Python
    stet prove           # proves the claims
    stet release         # writes the site to site/dist

## How to play

1. Pick a tile, and click or drag on the land. Or start from one of the sketches.
2. Press **Let the children build**, and watch them, or hurry them.
3. Put a tile on a green where they ask for help, or over anything of theirs that you dislike. To break a habit, **Strike** its line from the card. If the district came out dull, have them **Try again**.
4. **Hand down the card**, until six generations have built. Then save a postcard.

The **Trace** tool, or a click on a line of the card, shows what came from what. The wheel or a pinch zooms, and once the hamlet is handed on, a drag moves the map. Help lists the keys. The town is kept in your browser, even through a crash. If the browser's graphics restart, the map and the tiles' pictures come back by themselves.

## Placing a tile

- A held tile goes on the plot that's outlined, with the pairings that the slip lists, or nowhere.
- The outline stays under a mouse or a finger while the map zooms or glides. Once an arrow key has moved it, it stays with its plot until you point again.
- A finger's outline stays where the finger came down, though it may drift a little. A slide of over about 10 px places nothing, except that it paints in the hamlet.
- The arrow keys or a scroll can take the outline away from a mouse that hasn't moved. If the held tile is then shown on another plot, a click only brings it back, and the next click places it. If it isn't shown, as when the outline is on a tile of yours, the first click places it under the mouse.
- A double click or tap that begins off the map never places a tile. **A press is taken for its second half if it comes within half a second and 30 px of where the last was lifted,** and so is each further one. The map then uses no tool for it. So a slower or wider double press counts as two, and a press that you meant is lost if it's that soon and that near after one off the map. Presses that begin on the map all count, however quick.

## Trying again

- Whenever you may correct, you may press **Try again**, as often as you like. This generation clears every tile and green that it laid, including the children's in the hamlet, and builds on those plots afresh. The map goes back to its district.
- Your own tiles stay, and so does all that earlier generations built. A try writes no amendment, and loses none.
- Your corrections stay through a try, even where they end up ringed by greens and teach nothing. That happens when the inherited card has nothing to go beside your tile, as with a new kind. It teaches again once you fill one of those greens, or Undo the try.
- They go by the card that they inherited, with fresh luck. What you've corrected, struck or restored since then waits for the next generation. A correction that stays is a neighbor like any other, and what it teaches goes by the tiles that end up beside it.
- A try is one step of Undo, with all the pieces that are laid in it. If you've corrected every plot of theirs, there's nothing to clear, and it's no step.
- An open note closes, with its threads, whenever a piece of the builders' goes, whether by a try, Undo, Redo or another tab.
- Towns are saved in the same form as before. But a version without tries treats a town as damaged if it was saved partway through a try, with an amendment to that same generation.

## Striking a custom

- Whenever you may correct, you may strike any line of the card, or restore a struck one. Each is an amendment, numbered with the corrections, and one step of Undo. Neither changes a tile, or loses an example or an amendment. The card doesn't turn over for one, so you can go on to the next line.
- A struck line keeps its count and its place. It stays on the card until it's restored, even at 0. You may still make its pairing yourself, which raises the count.
- Builders go by what was struck when their generation began. They never make such a pairing or copy one of its examples, and they leave a green exactly when no tile fits by the other customs.
- Where a tile would have fitted but for strikes, the green's note names each struck pairing that such a tile would have made. With only greens beside it, it says that every custom was struck. The note never changes.
- A correction's amendment recommends only the pairings that are unstruck when it's handed on, and then keeps its words. A correction alone discourages nothing.
- A tile that's held over a plot that it could correct shows the pairings that it would make, and marks those that are new or struck. A finger holds it by resting on the plot, and can slide away to place nothing.
- The family style lists what stands struck, with the generation to whom you last struck it. The motto is the most copied custom that isn't struck, if any such was copied.
- A town that was saved before there were strikes opens with nothing struck. It doesn't work the other way: that version can't read a town that this one has saved with any amendment, and treats it as damaged.

## The rules, and what's proved

The claims are in `site/src/rules`, and those about the page are at the top of `site/src/app.stet` and in `state/game.stet`. They cover every call that returns. The page's also rest on Stet's experimental model of how a page runs. No claim says what's drawn or written on the screen.

Several rules go by the card that a generation inherited. It's proved that the builders obey the strikes on that card. It's only tested that this card has every strike and restoring from before their time.

- **Builders use only pairings that you showed them.** A tile that they lay has an example for its pairing with each tile beside it. Every example is a tile of yours and one that stood beside it when the town was handed on.
- **They miss none of those pairings.** Each side where a new tile of yours meets another tile counts exactly once.
- **They never make a pairing, or copy an example, that's struck on the card that they inherited.**
- **They favor the more frequent pairings.** They draw each piece from a hat, with a new random number. The hat holds the tiles that fit by the unstruck customs on their card, each as many times as its pairings with the neighbors have been seen. That the draw is fair rests on Stet's `Random`.
- **They leave a green exactly when no tile fits by those customs.** The strikes on a card that stand in a green's way are all found, and no others. It's only tested that the green's note uses its builders' card, and that they ask for help.
- **They always find a next plot until their district is full,** and lay one piece at each turn. The timing of their turns is only tested.
- **A tile that you placed is never changed,** from the moment that you hand the hamlet on. Only Undo, Redo and New town can save a town that changes one, or that drops an example or an amendment. New town needs your yes, and only the masthead and the keyboard shortcuts can reach Undo and Redo. Which button or key that takes, and which town comes back, are only tested.
- **Only the builders and your controls change the town,** even in the hamlet. Those are the map, the story's panel, Strike, Restore, Undo, Redo and New town. A correction comes only from a tap or a key on the map, a strike or a restoring only from a line's own button, and a try only from Try again. That the second half of a double press isn't taken for a tap on the map is only tested.
- **The page only asks for a correction with the tile in hand, on the plot that it has chosen to outline.** It's only tested that those reach the rules unchanged, that the outline is drawn there and follows the pointer, and that the slip is about that plot. So is where a tile goes in the hamlet.
- **A correction adds one amendment, and later generations inherit its pairings,** as those stand when you hand the town on. Until then, another correction or a try can change them, or leave none. That the amendment recommends only the unstruck ones, and then keeps its words, is only tested.
- **A strike or a restoring adds one amendment, and changes no tile, example or other line.** You can strike an unstruck line of the card, or restore a struck one, exactly when you may correct. The amendments' numbers are only tested.
- **Every try follows the same customs, with the same odds, as the first.** This is proved for each piece: its odds depend only on the tiles round it and on the card that the builders inherited, and nothing that you do in their time changes that card. The odds for the whole district also depend on the order in which they take the plots. It's only tested that every try picks that order in the same way. Corrections do change a try, since the builders have to fit round them, even those just over the border in an earlier district.
- **A try clears all of this generation's builders' work, and nothing else.** It changes nothing that an earlier generation built, and no tile of yours, example or amendment. It's accepted exactly when you may correct. That Undo brings back the town exactly as it was, and that an open note closes, are only tested.
- **Tracing works both ways.** A builder's tile leads to the example that was drawn from the hat. A tile of yours or a line of the card leads to each piece whose example has it, once, and to nothing else.
- **The card has one line for each pairing that has an example or stands struck,** with the right count, and the commonest comes first. A struck line has the generation of its last strike.
- **A held tile's pairings are listed once each, and marked as the card has them.** When they're shown is only tested.
- **The finished town's figures are right.** Those are the count of each kind of tile, the most copied custom that isn't struck, and your most copied tile. The style's name, and its list of struck customs, are only tested.
- **No town that loads can make the rules panic** in building, correcting, striking, restoring, trying again or handing on, or in wording a note or an amendment. Drawing it isn't covered.

A save is checked each time that it's read, against the claims on `Town`. Those tie its generation, examples, amendments and greens to what stands on the ground, and every town that a game can reach is proved to keep them. That a save reads back as the same town is only tested. The claims don't replay the game, so a save that was forged to agree with itself may load.

These are only tested:

- That the page gives the rules the right things, and shows their answers: its words, what the canvas shows at sample pixels, the pointer, the keyboard, Undo and saving. `test/crash.py` kills a real browser, and looks for the town afterward. `test/graphics.py` restarts its graphics, and compares every canvas with how it was.
- That the page's builders really lay more of the commoner tile, whether they're watched or hurried.
- That a press changes nothing out of sight, or in a town that has replaced the one that it began on.
- Two tabs at once, including one that has missed the other's saves. The proof about your tiles compares a save with the town that the page has just read, and that this is the newest is only tested. A browser has no lock on its storage. So Hurry them or New town may need pressing again, if it falls within a few milliseconds of a piece that another tab lays.

Generated games are also compared with a separate model.

## Where the brief was silent

- Plots have six sides, so that six districts fit round the hamlet. A pairing has no direction.
- Lines of the card with the same count come in the order of the tools.
- You can rearrange the hamlet until you hand it on, which takes at least two tiles that touch. After that, not even you can replace a tile of yours, except by Undo, which goes back 200 steps, and lasts until a reload or another tab's save.
- The tiles that a new town or a sketch starts with count as yours. The first builders fill whatever you leave bare.
- You correct once the builders are done, in any district so far.
- A green isn't a tile, so it teaches nothing and limits nothing. You may leave it. With only greens beside a plot, builders may copy any example that isn't struck.
- Builders don't look ahead. When they did, they almost never needed help.
- A tile of yours is credited with the copies of every example that it's half of, including one that a later correction set beside it.
- A save that's damaged, or that breaks the claims on `Town`, gives way to a new town, and a notice says so. Its text is set aside in the browser's storage, as `town.unread`.
- A town that an earlier version of the page saved is carried on. That save is kept as it was, and stands in whenever there's no newer one that can be read.
- With several tabs open, the one that saved last does the building, and the others watch. One of them takes over a few seconds after it goes quiet.
- A tab that finds it has missed another's save shows the newer town, and drops the click, drag or key that was meant for the old one. Undo and Redo end a drag too.

## The code

| In `site/src` | |
|-|-|
| `rules/` | The town and its claims, with no vars or views. Start with `town.stet` and `customs.stet`. |
| `state/` | The saved game, the tool in hand, the trace, the camera and the input |
| `art/` | All that's painted on the canvas |
| `views/` | The markup, including the pen strokes of Grandmother's handwriting |
| `chapters.stet`, `words.stet`, `provenance.stet` | Names and sentences |

The page uses Stet's look, icons, dialog, toasts, tabs, tooltips and shortcuts, with extra/undo, extra/gestures and extra/zoomable's buttons. It leaves out these parts that might have fitted:

- extra/zoomable's frame pans on a drag, and here a drag also has to paint. The canvas is redrawn at each scale too, so that it stays sharp.
- extra/gestures' `Taps` knows a double tap only as it lifts, and by then a second half may have painted the hamlet.
- extra/data_table is for sorting and filtering columns, and the card is a short list of buttons in a fixed order.
- A tooltip needs an element, and a panel of widgets/floating beside the plot would hide the neighbors that it's about. So a held tile's pairings are on a slip in the map's corner.
- extra/panes is for resizing, and the card needs only one width.
