# Reviews

## 2027-01-08, at f28a135

I played the built page in Chromium, by mouse, touch and keyboard. Seventeen random games of corrections, strikes, tries, traces, Undo, Redo and reloads were compared with a separate model, and every piece, line of the card and final count agreed. I also tried double presses, phones from 320 px wide, two tabs trying again at once, a tab closed mid-try, a killed browser, full and blocked storage, damaged saves, saves made by three earlier versions, and the postcard. I found no fault in the builders' rules, and two bugs in the page.

### Bugs, worst first

Each makes a correction that the player never asked for. Undo takes it back, but only until a reload. After that the tile stays for good, and later generations inherit its pairings.

1. **On a phone, a double tap on a line of the card can correct a tile.**
   - Input: on a touch screen of 390 by 664, start from Mill pond, let the children build, and hurry them. Leave the Cottage in hand. Scroll until "Lanes side by side" is 160 px from the top, and double tap the middle of the screen there, 100 or 300 ms apart.
   - Right answer: the line is traced, or traced and put away, and the town is unchanged. README.md says that a click on a line "shows what came from what".
   - What it did: the page jumped to the map, and a cottage replaced the builders' lane in Morningside, with amendment no. 1: "No, dear. A cottage here, not a lane. It can go beside cottages, lanes and fields." No note was left open. It also happened at 360 by 640 and 412 by 780. It takes a builders' piece at that spot, other than the tile in hand.
2. **A double click on Cancel, in "Start a new town?", can correct a tile.**
   - Input: in a window of 1280 by 800, start from Bare ground, lay two lanes side by side, let the children build, and hurry them. Pick the Pond, press New town, and double click Cancel, 150 ms apart.
   - Right answer: the dialog closes, and the town is unchanged, since the player has just said to keep it.
   - What it did: a pond replaced the lane that had been behind the button, with amendment no. 1: "No, dear. A pond here, not a lane. It can go beside lanes." It did the same in Mill pond, and in the grandchildren's time.

### For the owner to decide

README.md names most of these, and they may be as you want them. "Two lanes" is the town in bug 2.

1. **Try again can take away what a correction taught, with no warning.** Two lanes, and put a pond in the middle of Morningside. The card gains "Lanes beside ponds", and the amendment ends "It can go beside lanes." Try again: the pond has six greens round it, the line has left the card, and the amendment has lost that sentence. This is the open question in README.md.
2. **A correction in an earlier district changes a try too,** though that question asks only about the district being cleared. Two lanes, and hand down the card: Nether End is 37 lanes. Put a pond on the hamlet's edge beside it, and try again: Nether End has two greens. The ticket says that every try has the same odds as the first.
3. **New town promises more than it keeps.** It says "Undo can bring them back, until you leave the page." With a second tab open, start a new town in the first, and place one tile in the second. The first tab's Undo is then disabled, and neither tab can bring the old town back.
4. **A rollback can cost a player their town.** Strike a line, press Try again, and open the version before tries while they build. It says that the town couldn't be read, and shows a new hamlet.
5. **A double click on Strike strikes the line and restores it.** That leaves two amendments, and nothing struck. A double click on Try again counts once.
