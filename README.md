# The Way Grandmother Built

This is a game about handing down habits. You lay out a small hamlet by hand. The children note which tiles sit beside which, write those customs on a card, and build the next district themselves. When you correct them, your handwritten amendment is passed down. After six generations the town has a family style, and a red thread leads from any tile they laid to the example that inspired it.

It's a web page that draws on a 2D canvas, written in Stet. Stet's pages are experimental, and this one has only been tried in Chromium.

## Start it, and play a first town

You need Stet, and Node 22.15 or later. Run this in the project's folder, and open the address that it prints.

    stet run --watch

1. Press Bare ground, pick the Lane, and click two plots that touch. The card reads "Lanes side by side", with a count of 1.
2. Press Let the children build, and then Hurry them. Lanes are all that they know, so they fill the hamlet with lanes, and then Morningside, the district to its east.
3. Pick the Pond, and point at the middle of Morningside. A slip of paper in the map's corner lists the pairings that the pond would make. Here that's "Lanes beside ponds", which is marked as new.
4. Click to correct the lane. The card turns over to show amendment no. 1, which ends "It can go beside lanes."
5. Pick Trace, and click another lane in Morningside. A thread leads back to your two lanes, and a note says who laid it.
6. Press Hand down the card, and then Hurry them. The grandchildren have inherited your ponds, and what they build is up to chance. Do that four more times.
7. Press See the family style, and then Save a postcard.

Next time, start from a sketch such as Mill pond. Press Strike beside a line of the card to break a habit, or Try again if a district comes out dull. A drag paints in the hamlet, and later moves the map. The wheel or a pinch zooms, and Help lists the keys.

## The rules

**The sentences in bold are proved.** The others rely on tests.

### The hamlet and the card

- Plots have six sides, so that six districts fit round the hamlet. Two tiles that share a side make a pairing, which has no direction.
- You can rearrange the hamlet until you hand it on, which takes two tiles that touch. The tiles that a new town or a sketch starts with count as yours.
- **Every example is a tile of yours, and one that stood beside it when the town was handed on. Each side where a new tile of yours meets another tile counts exactly once.**
- **The card has one line for each pairing that has an example or stands struck, with the right count, and the commonest comes first.** A tie goes by the order of the tools.

### The builders

- Each generation goes by the card that it inherited. **Nothing that you do in its time changes that card,** so your amendments wait for the next.
- **Builders lay one piece at each turn, and always find a next plot until their district is full.** The children also fill whatever you left bare. Nobody looks ahead, since builders who did almost never needed help.
- **A tile that they lay has an example for its pairing with each tile beside it. They never make a pairing, or copy an example, that's struck on their card.**
- **They favor the more frequent pairings. They draw each piece from a hat, with a new random number, and the hat holds each tile that fits as many times as its pairings with the neighbors have been seen.**
- **They leave a green exactly when no tile fits,** and then ask for help. You may leave it. A green isn't a tile, so it teaches nothing and limits nothing. With only greens beside a plot, builders may copy any example that isn't struck.

### Your turn

- **You may correct, strike, restore or try again from when the builders are done until you hand the town on, and at no other time.** You may correct any district so far.
- **A correction adds one amendment, and later generations inherit its pairings as those stand when you hand the town on.** Until then, another correction or a try can change them, or leave none. The amendment recommends the ones that are unstruck at that point, and then keeps its words. It discourages nothing.
- **Once you hand the hamlet on, a tile of yours is never changed, and no example or amendment is lost, except by Undo, Redo or New town. New town needs your yes.**
- **You can strike any unstruck line, or restore a struck one. Either adds one amendment, and changes no tile, example or other line.** It's numbered with the corrections, and the card doesn't turn over for it. A struck line keeps its count and its place, even at 0. You may still make its pairing yourself, which raises the count.
- **A try clears every tile and green that this generation's builders laid, and nothing else.** That includes the children's in the hamlet. The map goes back to their district, and they build on those plots afresh, as often as you like. **In every try, a piece's odds depend only on the tiles round it and on the card that they inherited.**
- So builders have to fit round your corrections, even those just over the border. If their card has nothing to go beside your tile, it ends up ringed by greens. It then teaches nothing until you fill one of them, or undo the try.

### Placing a tile

- A held tile goes on the plot that's outlined, or nowhere. **The page asks for no other correction.** Wherever the tile could be a correction, the slip lists the pairings that it would make. **Each is listed once, and marked as new or struck just as the card has it.**
- The outline stays under a mouse or a finger while the map zooms or glides. Once an arrow key has moved it, it stays with its plot until you point again.
- A finger holds a tile by resting on a plot, and its outline stays where it came down. A slide of over about 10 px places nothing, except that it paints in the hamlet.
- The arrow keys or a scroll can take the outline away from a mouse that hasn't moved. If the held tile is then shown on another plot, a click only brings it back, and the next click places it. If it isn't shown, as when the outline is on a tile of yours, the first click places it under the mouse.
- A double click or tap that begins off the map never places a tile. A press is taken for the rest of one if it comes within half a second and 30 px of where the last was lifted, even if you meant it. Presses that begin on the map all count, however quick.
- **Only the builders and your controls change the town. A correction comes only from a tap or a key on the map, a strike or a restoring only from a line's own button, and a try only from Try again.**

### Tracing, and the family style

- You can trace a tile, a line of the card or an amendment. **A builder's tile leads to the example that was drawn from the hat. A tile of yours or a line of the card leads to each piece whose example has it, once, and to nothing else.** That includes an example which a later correction set beside your tile.
- Where a tile would have fitted but for strikes, the green's note names them. **Every strike on a card that was in the way is found, and no other.** With only greens beside it, the note says that every custom was struck. A green's note never changes.
- An open note closes whenever a piece of the builders' goes, whether by a try, Undo, Redo or another tab.
- **The finished town's figures are right. They're the count of each kind of tile, your most copied tile, and the most copied unstruck custom, if there is one.** That custom is the family motto. The style also lists what stands struck, and **each such line has the generation to whom you last struck it.**

### Undo, saves and tabs

- Undo goes back 200 steps, and lasts until a reload or another tab's save. A drag, an amendment, a handing on and a try are each one step, along with any pieces that follow. A try with nothing to clear is no step.
- The town is kept in your browser, even through a crash. If the browser's graphics restart, the pictures come back by themselves.
- A town that an earlier version saved is carried on. A save in the first versions' storage is kept as it was, and stands in whenever there's no newer one that can be read.
- A save is checked against the claims on `Town` each time that it's read. **Every town that a game can reach keeps those claims, and no town that loads can make the rules panic in building, correcting, striking, restoring, trying again or handing on, or in wording a note or an amendment.** A damaged save gives way to a new town, with a notice, and its text is set aside as `town.unread`.
- With several tabs open, the one that saved last builds, and the others watch. One of them takes over a few seconds after it goes quiet.
- A press changes nothing out of sight, or in a town that has replaced the one that it began on, as by Undo or Redo. A tab that has missed another's save shows the newer town, and drops the click, drag or key that was meant for the old one.

## Limits

- A double click on Strike strikes the line and restores it.
- A sketch replaces a hamlet without asking, and Undo brings it back.
- Undo's limits also apply to the town that New town replaced.
- On a phone that's on its side, a note can open below the screen.
- A browser has no lock on its storage. So Hurry them or New town may need pressing again, if it falls within a few milliseconds of a piece that another tab lays.
- The check of a save doesn't replay the game, so one that was forged to agree with itself may load.
- Older versions take some newer saves for damaged. One without strikes can't read any amendment, and one without tries can't read a town that's partway through a try and has an amendment to that generation.

## What is proved, and what is only tested

    stet prove           # proves the claims
    stet test --scripts  # runs the tests, which need Chromium and Python
    stet release         # writes the site to site/dist

The rules in bold are proved for every call that returns. Their claims are in `site/src/rules`, and those about the page are in `app.stet` and `state/builders.stet`. The page's rest on Stet's experimental model of how a page runs, and the fairness of a draw rests on Stet's `Random`.

The proofs stop at these points:

- No claim says what's drawn or written on the screen, that drawing can't panic, or that the page gives the rules the right things. The tests read its words and sample its pixels, and try the pointer, the keyboard and touch. That covers the outline, the slip, the notes, the amendments' words and numbers, and the style's name.
- It's only tested that the card which builders inherit has every strike and restoring from before their time, and that a green's note uses that card.
- It's only tested that a correction's plot and tile reach the rules unchanged, that a tile in the hamlet goes where it's shown, and that the second half of a double press isn't taken for a tap.
- The odds for a whole district also depend on the order in which its plots are taken. It's only tested that every try picks that order in the same way, and that the page's builders really lay more of the commoner tile.
- It's proved that only the masthead and the shortcuts reach Undo and Redo, but only tested which town comes back.
- It's only tested that a save reads back as the same town, and that tabs share it. The proof about your tiles compares a save with the town that the page has just read, and doesn't show that this is the newest. `test/crash.py` kills a real browser and looks for the town afterward, and `test/graphics.py` restarts its graphics.

Generated games are also compared with a separate model, in `rules/planner.tests`.

## The code

| In `site/src` | What's there |
|-|-|
| `rules/` | The town and its claims, with no vars or views. Start with `town.stet` and `customs.stet`. |
| `state/` | The save, the moves, Undo, the builders' turns, the camera and the input. `press.stet` says whether a press counts. |
| `art/` | All that's painted on the canvas. |
| `views/` | The markup, including the pen strokes of Grandmother's handwriting. |
| `chapters.stet`, `words.stet`, `provenance.stet` | Names and sentences. |
| `player.tests`, `rules/helpers.tests` | The steps and the towns that the tests share. |

The page uses Stet's look, icons, dialog, toasts, tabs, tooltips and shortcuts, with extra/undo, extra/gestures and extra/zoomable's buttons. It leaves out these parts that might have fitted:

- extra/zoomable's frame pans on a drag, and here a drag also has to paint. The canvas is also redrawn at each scale, so that it stays sharp.
- extra/gestures' `Taps` knows a double tap only as it lifts, and by then a second half may have painted the hamlet.
- extra/data_table is for sorting and filtering columns, and the card is a short list of buttons in a fixed order.
- The slip isn't a tooltip, which needs an element, or a panel of widgets/floating, which would hide the neighbors that it's about.
- extra/panes is for resizing, and the card needs only one width.
