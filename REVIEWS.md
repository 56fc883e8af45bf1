# Reviews

## 2027-01-09, after Upper hand (8232c4f)

**No bug was found.**

### What was tried

- **Prices.** Every swap in the first 3,000 rounds of each rock, with either side's upper hand (85 million in all), against prices worked out afresh from the ticket. Both cells always gained, no swap crossed a crack, and the only difference from the ticket is the first point below. Also 130,321 pairs of holdings from empty to full, at all three settings.
- **Long runs.** The six painted rocks to round 20,100 at each setting, where rivers still form and none crosses the Sealed wall. A rock covered in sun, with veins over half of it, eight snails and cells at their limit of 50,000, where the books and two plots' accounts balanced throughout.
- **The page, in Chromium.** Changing the setting twice, with a plot half laid, under the lens and while the GPU was lost. Drags that end on its buttons, Start over twice, choosing the same rock again, hiding the tab, reloading, shortcuts after the focused button had gone, and 80 random steps. Two plots and the chart fit at 1280 by 760 on all seven rocks, and nothing overflowed sideways at nine other sizes from 320 pixels wide.

Not tried: a real GPU or a real phone.

### For the owner to decide

None of these counts as a bug, since each follows the ticket or a rule in README.md.

1. **Where the weaker side's break-even is a whole number, the price is one unit kinder than the ticket's.** This is README.md's open question. It affects 0.4% to 0.9% of swaps, depending on the rock.
2. **The weaker side gains more than the stronger in about a quarter of swaps,** because prices are rounded its way. On Far shores with Sugar sellers, a card read "Sold 18 sugar for 1 mineral. Well-being +4, neighbor's +28". On Hillside at round 3,000, one in five cards showed the like, though the stronger side took about 90% of that round's whole gain. The help says only that the neighbor "does only just better than break even", so a class may think that the setting is backward.
3. **One stray key can wipe a class's work.** With the focus in the list of rocks, Down and then Up returns to the same rock with its painting, plots, chart and upper hand gone. Nothing asks first, and there's no undo.
4. **"Live by trade alone" can mislead.** On Sealed wall at round 3,000, one tap of Sunlight at (42.5, 28), on the sunny side, takes the count from 0 to as many as 242 within a minute, with the wall still whole. On Far shores at round 3,000, erasing the sun from (14, 18) to (12, 27) raises it from 1,991 to 2,094 at once. On Hillside, a third of those counted at round 3,000 die within 28 seconds, at every setting.
5. **Cells that are cut off from one good can live for over five minutes** on newcomers' lunches. On Sealed wall the oldest seen were 330 seconds with Neither, 333 with Sugar sellers and 387 with Mineral sellers.
6. **Some neighbors pass up a swap that would suit both.** On Hillside at round 3,000 it's one living pair in ten, at every setting.
7. **On a small phone, Upper hand starts below the first screen,** as at 320 by 568 or 667 by 375. It's in sight at 390 by 664, and scrolls with the page.
