# Reviews

The five bugs below have since been fixed, and the question about corrections in a try is settled. README.md has the rules as they are now.

## 2027-01-08, at f28a135

I played the built page in Chromium, by mouse, touch and keyboard. Seventeen random games of corrections, strikes, tries, traces, Undo, Redo and reloads were compared with a separate model, and every piece, line of the card and final count agreed. I also tried double presses, phones from 320 px wide, two tabs trying again at once, a tab closed mid-try, a killed browser, full and blocked storage, damaged saves, saves made by three earlier versions, and the postcard. I found no fault in the builders' rules, and two bugs in the page.

### Bugs, worst first

Each makes a correction that the player never asked for. Undo takes it back, but only until a reload. After that the tile stays for good, and later generations inherit its pairings.

1. **On a phone, a double tap on a line of the card can correct a tile.**
   - Input: on a touch screen of 390 by 664, start from Mill pond, let the children build, and hurry them. Leave the Cottage in hand. Scroll until "Lanes side by side" is 160 px from the top, and double tap the middle of the screen there, 100 or 300 ms apart.
   - Right answer: the line is traced, or traced and put away, and the town is unchanged. README.md says that a click on a line "shows what came from what".
   - What it did: the page jumped to the map, and a cottage replaced the builders' lane in Morningside, with amendment no. 1: "No, dear. A cottage here, not a lane. It can go beside cottages, lanes and fields." No note was left open. It also happened at 360 by 640 and 412 by 780. It takes a builders' piece at that spot, other than the tile in hand.
2. **A double click on Cancel, in "Start a new town?", can correct a tile.**
   - Input: in a window of 1280 by 800, start from Bare ground, lay two lanes side by side, let the children build, and hurry them. Pick the Pond, press New town, and double click Cancel, 150 ms apart.
   - Right answer: the dialog closes, and the town is unchanged, since the player has just said to keep it.
   - What it did: a pond replaced the lane that had been behind the button, with amendment no. 1: "No, dear. A pond here, not a lane. It can go beside lanes." It did the same in Mill pond, and in the grandchildren's time.

### For the owner to decide

README.md names most of these, and they may be as you want them. "Two lanes" is the town in bug 2.

1. **Try again can take away what a correction taught, with no warning.** Two lanes, and put a pond in the middle of Morningside. The card gains "Lanes beside ponds", and the amendment ends "It can go beside lanes." Try again: the pond has six greens round it, the line has left the card, and the amendment has lost that sentence. This is the open question in README.md.
2. **A correction in an earlier district changes a try too,** though that question asks only about the district being cleared. Two lanes, and hand down the card: Nether End is 37 lanes. Put a pond on the hamlet's edge beside it, and try again: Nether End has two greens. The ticket says that every try has the same odds as the first.
3. **New town promises more than it keeps.** It says "Undo can bring them back, until you leave the page." With a second tab open, start a new town in the first, and place one tile in the second. The first tab's Undo is then disabled, and neither tab can bring the old town back.
4. **A rollback can cost a player their town.** Strike a line, press Try again, and open the version before tries while they build. It says that the town couldn't be read, and shows a new hamlet.
5. **A double click on Strike strikes the line and restores it.** That leaves two amendments, and nothing struck. A double click on Try again counts once.

## 2027-01-08, at d896ee9

I looked where the review above didn't, again in Chromium, with emulated phones. I tried whether a held tile lands where it's shown, a pen, two fingers, two mouse buttons at once, French and Russian keyboards, phones on their side, dark mode, high contrast, less motion, Back and Forward while they build, idle presses in a second tab, and a lost graphics process. I traced all 259 plots of a finished town by touch, and each note named the right tile and district. A browser that was killed with an old, half-built district on its disk got its newest town back, even when slowed 20 times. A town with all 222 of the builders' plots corrected and 342 amendments loaded, and took about a second for a correction.

I found three more bugs, all in the page. The code hasn't changed since the review above, so its two are still open.

### Bugs, worst first

"Two lanes" is: start from Bare ground, lay two lanes side by side, let the children build, and hurry them. Positions are in pixels from the window's top left, with the page scrolled to the top.

1. **On a phone, a held tile can land on the plot next to the one that's shown.**
   - Input: two lanes, on a touch screen of 390 by 664. Put a well at (339, 198), and pick the Pond. Rest a finger at (289, 198), on the middle plot of Morningside. Let it drift 6 px to the right, and lift it.
   - Right answer: the pond goes on the plot that's outlined, or nowhere. README.md says that a held tile "shows the pairings that it would make", and that a finger "can slide away to place nothing".
   - What it did: until the finger lifted, the middle plot was outlined with the pond on it, and the slip listed only "Lanes beside ponds". The pond then went on the next plot, beside the well, with the amendment "It can go beside lanes and wells." After a reload it's there for good. A drift of 3 px from (292, 198) did the same. A slide of 9 px still placed a tile, and one of 12 px placed none. A plot is about 30 px wide there, and the rows are 20 px apart.
2. **After a zoom by the keyboard, a click corrects a plot other than the one that's shown.**
   - Input: two lanes, in a window of 1280 by 800. Put a well at (559, 311), and pick the Pond. Point the mouse at (696, 311), and press +. Wait until the map is still, and click without moving the mouse.
   - Right answer: the outline and the slip are about the plot that the click corrects, by the same rule.
   - What it did: the outline moved away from the mouse with the map, and the slip went on listing only "Lanes beside ponds". The click corrected the plot to the left of the outlined one, with the amendment "It can go beside lanes and wells."
3. **When the browser's graphics process restarts, the town disappears from the map.**
   - Input: run Chromium with its canvases on the GPU (I used `--enable-gpu --use-gl=angle --use-angle=swiftshader --enable-unsafe-swiftshader --ignore-gpu-blocklist --enable-gpu-rasterization`). Start from Mill pond, let the children build, and hurry them. Send the DevTools command `Browser.crashGpuProcess`, which stands in for a graphics driver's reset, and wait ten seconds.
   - Right answer: the town is drawn again, since the page is still running and the browser has given its canvases back.
   - What it did: the map showed only sails, smoke, a duck and the children, on an empty field, with no notice. The tiles' pictures in the tools and on the card were blank too. Tracing a tile drew a thread between empty outlines. Zoom in brought the town back, but not those pictures. Nothing of the game was lost.

### For the owner to decide

1. **A sketch replaces a hamlet that you laid by hand, without asking.** Lay some tiles, and press Bare ground: they're all gone, and that's saved at once. Undo is the only way back, and a reload ends it. New town asks first for the same loss.
2. **New town's promise also ends after 200 steps,** which README.md gives as Undo's limit, but the dialog doesn't. Start a new town, and change a tile of the hamlet 200 times. Undo then stops short of the old town, though you never left the page.
3. **On a phone that's on its side, a traced tile's note opens out of sight.** At 844 by 340 and at 915 by 360, the thread is drawn, but the whole note is below the screen, and nothing says to scroll.
