# Reviews

## 2027-01-09, after Upper hand (8232c4f)

**No bug was found.**

### What was tried

- **Prices.** Every swap in the first 3,000 rounds of each rock, with either side's upper hand (85 million in all), against prices worked out afresh from the ticket. Both cells always gained, no swap crossed a crack, and the only difference from the ticket is the first point below. Also 130,321 pairs of holdings from empty to full, at all three settings.
- **Long runs.** The six painted rocks to round 20,100 at each setting, where rivers still form and none crosses the Sealed wall. A rock covered in sun, with veins over half of it, eight snails and cells at their limit of 50,000, where the books and two plots' accounts balanced throughout.
- **The page, in Chromium.** Changing the setting twice, with a plot half laid, under the lens and while the GPU was lost. Drags that end on its buttons, Start over twice, choosing the same rock again, hiding the tab, reloading, shortcuts after the focused button had gone, and 80 random steps. Two plots and the chart fit at 1280 by 760 on all seven rocks, and nothing overflowed sideways at nine other sizes from 320 pixels wide.

Not tried: a real GPU or a real phone.

### For the owner to decide

None of these counts as a bug, since each follows the ticket or a rule in README.md.

1. **Where the weaker side's break-even is a whole number, the price is one unit kinder than the ticket's.** This is README.md's open question. It affects 0.4% to 0.9% of swaps, depending on the rock.
2. **The weaker side gains more than the stronger in about a quarter of swaps,** because prices are rounded its way. On Far shores with Sugar sellers, a card read "Sold 18 sugar for 1 mineral. Well-being +4, neighbor's +28". On Hillside at round 3,000, one in five cards showed the like, though the stronger side took about 90% of that round's whole gain. The help says only that the neighbor "does only just better than break even", so a class may think that the setting is backward.
3. **One stray key can wipe a class's work.** With the focus in the list of rocks, Down and then Up returns to the same rock with its painting, plots, chart and upper hand gone. Nothing asks first, and there's no undo.
4. **"Live by trade alone" can mislead.** On Sealed wall at round 3,000, one tap of Sunlight at (42.5, 28), on the sunny side, takes the count from 0 to as many as 242 within a minute, with the wall still whole. On Far shores at round 3,000, erasing the sun from (14, 18) to (12, 27) raises it from 1,991 to 2,094 at once. On Hillside, a third of those counted at round 3,000 die within 28 seconds, at every setting.
5. **Cells that are cut off from one good can live for over five minutes** on newcomers' lunches. On Sealed wall the oldest seen were 330 seconds with Neither, 333 with Sugar sellers and 387 with Mineral sellers.
6. **Some neighbors pass up a swap that would suit both.** On Hillside at round 3,000 it's one living pair in ten, at every setting.
7. **On a small phone, Upper hand starts below the first screen,** as at 320 by 568 or 667 by 375. It's in sight at 390 by 664, and scrolls with the page.

## 2027-01-09, a second look (2281c3b)

**One small bug was found,** in the words on the lens's card. This review looked where the last one didn't: at cracks, snails, the card, touch, and the built site running in real time.

### The bug

**The card says that a cell will starve without a swap, when its own harvest is about to feed it.**

- **Input.** Play Far shores with Neither, and pause at round 3,000. Put the lens on (65, 24.1), where a cell holds 0 sugar and 1 mineral. Tap Sunlight and then Vein there, pick up the lens again, and step eight rounds.
- **The right answer.** The card shouldn't say that the cell has to trade. By README.md's rule of Life it harvests before it eats, and it now has both sun and ore.
- **What the page did.** From round 3,000 to 3,007 the card read "A lucky cell. It has both sunlight and a vein", and under that, "It has run out, and starves unless it trades now." The cell made no swap, and at round 3,008 it was alive, with 355 sugar and 514 minerals.

It lasts only until the cell's next turn, so it would mislead a class that pauses to rescue a cell. On the untouched rocks the warning was never false, in 12,000 rounds of each.

### What was tried

- **Cracks.** 400 shaky lines from edge to edge, at all angles and a few pixels at a time. None leaked, and the eraser took each away whole. A crack drawn by touch around a plot kept its Came in and Went out at 0 for 30 seconds.
- **Snails and the lens.** 10,726 snails, most set down at the rim, for six minutes each. None stuck or left the boulder. At 23,375 places the lens picked the nearest cell.
- **A long lesson, in Chromium.** Two passes gave the ticket's figures at round 4,680. It was then painted almost all over and run to round 81,000 with three plots. Totals passed five billion and still balanced, and memory didn't keep growing.
- **Input.** Two fingers, two mouse buttons, a drag that leaves the rock and comes back, opening the help or turning the phone during a drag, Caps Lock, and Ctrl with a shortcut's key. The plots' accounts balanced throughout 700 random drags, keys and clicks.
- **Windows** from 200 by 200 to 5120 by 1440, one too short to show the rock, and 18 sizes with an emulated touch screen. The page never stopped with an error.

Not tried: a real GPU, a real phone, or any browser but Chromium.

### For the owner to decide

1. **On a large phone held sideways, the rock is tiny.** With a touch screen it's 183 by 114 pixels at 844 by 340, which is two pixels to a cell, and 263 by 164 at 844 by 390. A smaller phone, at 667 by 375, gets 408 by 255.
2. **Upper hand starts below the first screen on more phones than the last review found.** With a touch screen the buttons are larger, and it's out of sight at 390 by 664, 375 by 667 and 360 by 740. It's in sight at 390 by 844.
3. **Start over ends a pause.** The rock is at about round 60 a second later, so a class that repeats an experiment has no time to paint at round 0. Neither the help nor README.md says so.
4. **If the browser never reports that the mouse was let go, the brush goes on painting** with no button down, until the next click. This was seen only by leaving the release out on purpose. A context menu that opens during a drag might do the same, which is worth trying on a real desktop.
5. **"It's still living on its packed lunch" is said of cells that have gained much by swaps.** On Sealed wall at round 3,000, the newcomer at (62.3, 33.9) holds 128 sugar and 4,008 minerals, and is buying and selling. Nine in ten newcomers there hold more of one good than a lunch gives.
6. **Holding P down pauses and plays at each repeat of the key,** so a long press may leave the rock running.
