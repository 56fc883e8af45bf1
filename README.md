# Sugar for Minerals

This is a classroom toy about trade. A lichen grows on a boulder, and its cells barter. Sunny cells make sugar, cells on a vein gather minerals, and every cell needs both. Neighbors swap whole units, exchange rates show as bands of color, and rivers of trade appear that nobody planned.

A class can paint sunlight, veins and cracks, erase them, set down snails and call for rain. A lens shows why one cell agrees to its swaps, and study plots measure who gains. Each of the seven rocks comes with a question, and the `?` key opens the help.

## Running it

    stet run      # serves the page at http://127.0.0.1:8080, for a browser that has WebGPU
    stet prove    # proves the claims, in about a minute
    stet test     # runs the tests, in about ten minutes

### A first lesson: who gains when a wall is opened?

1. Choose **Sealed wall** in the list of rocks. The sunlight is on the left, the vein is on the right, and a crack keeps them apart.
2. Pick up **Plot**. Drag a rectangle around the sunlight to lay plot A, and another around the vein to lay plot B.
3. Let the rock run to about round 3,000, which takes 50 seconds, and press **Pause**. Note each plot's well-being, and ask the class which side would gain from trade.
4. Pick up **Erase**, click once on the middle of the wall, and press **Play**.
5. Wait 30 seconds. A river runs through the gap, and both lines on the chart climb after the dashed mark. Each plot's well-being is more than four times what it was.

## The rules

### Trade

- A cell's well-being is its sugar times its minerals, so it values whichever it lacks. It has room for 50,000 of each.
- In each round, each pair of neighbors with no crack between them may swap once, if both gain. They pick a lot of the scarcer good, and its price is paid in the other. The cell that hands over sugar is the sugar seller, and the other is the mineral seller.
- **Upper hand** sets the price, but not whether two cells swap or the size of the lot. With Neither, which the page opens with, they split the difference between the least that one would take and the most that the other would pay. With Sugar sellers or Mineral sellers, the price is the weaker side's break-even, moved to the next whole unit in its favor so that it still gains. No cell is paid more than it has room for. At those three settings, a cell with 90 sugar and 10 minerals pays one with 10 and 90 either 40, 9 or 71 sugar for 40 minerals.
- A change of upper hand covers the whole rock from the next round. It moves no goods and restarts nothing, and choosing the setting that's in force does nothing.

### Life

- Every eighth round a cell harvests, and then eats 1 unit of each good and 1 more for each 80 that it holds. If it can't, it dies, and what it held is lost.
- Spores take wherever there's sun or ore, and a cell that's trading spreads to damp rock beside it, though not across a crack. A new cell brings a packed lunch of 300 of each good, which the books count as gathered. Its parent pays nothing.
- A shower crosses every 28 seconds. It dims the sun and dampens bare rock, so the lichen spreads after it and dies back in the dry spell.
- A snail eats the cells at its mouth, and its slime dampens the rock. There's room for eight snails, and setting down another removes the oldest.
- A cell **lives by trade alone** if it has no sun or ore, has outlived its packed lunch or has more of both goods than that gave it, and is joined to both sunlight and a vein by living cells with no crack between them. One that's cut off becomes a *castaway* at once, though it needn't die.
- The lens's card says that a cell starves unless it trades only if it has no sugar and no sun, or no minerals and no vein. Any other cell that has run out is waiting for its next harvest.

### Cracks

- A line cracks every border that it crosses. If it starts or ends within half a cell of an older crack, the two are joined.
- No gap between two cracks, or between a crack and the lichen's edge, is just one border wide, since it could be too small to see. A line that would leave such a gap closes it, and the eraser won't open one.

### Study plots

- Plots only watch, so the rock plays out the same with or without them.
- To lay one, drag from corner to corner with the Plot tool (key 7). On the keyboard, press Enter at each corner and move with the arrow keys. Shift with an arrow starts a plot too, and Escape gives it up.
- A plot's cells are those on the boulder, living or bare, whose centers are in the rectangle or on its edge. A rectangle with no cells lays nothing, and nor does a press that ends within half a cell of where it began.
- There's room for plots A, B and C. A new one takes the first free letter, and a fourth is refused with a message. Plots may overlap and span cracks. Each is outlined and lettered in its own color, and the lens magnifies the outline. The eraser leaves them alone, and each has a Remove button.
- For each good, Held at start + Gathered + Came in − Went out − Eaten or lost is exactly Held now. Gathered and Eaten or lost mean what they do in the books. Came in and Went out count only swaps across the plot's edge, and aren't netted. Every round counts, and no line is worked out from the others. **Count from now** restarts all the accounts at the same round, and leaves the chart alone.
- A plot's well-being is the average over all its cells, with bare ones as 0, rounded down.
- The chart shows well-being, cells alive or trade, on a scale from zero. A plot gets a point at each multiple of 60 rounds, once it has been there for 60. Its trade is the units of both goods that came in during those rounds.
- The chart marks each round at which the viewer changed the upper hand or used a brush, which is Sunlight, Vein, Crack or Erase. That holds even if the change was undone, the brush changed nothing or there was no plot yet. Rain and snails aren't marked. A point or a mark leaves the chart when it's 10,800 rounds old.

### The page

- Time runs at 60 rounds a second, and can be paused, stepped a round at a time or hurried.
- The Plots tab has the chart and the accounts, and the other tab has the books and the lens's card. Picking up the Plot tool or laying a plot turns to the first, and picking up the lens turns to the second.
- **Start over** goes back to round 0, and wipes the painting and the chart without asking. It keeps the upper hand, and keeps the plots in place with fresh accounts. A paused rock stays paused, so that two runs can be set up alike, and a running one goes on running.
- **Choosing another rock** wipes the painting, plots and chart, puts the upper hand back to Neither, and plays the new rock from round 0. The page asks first if there's a plot, or if a brush has been used since the rock last started, even one that changed nothing. Snails, rain, the upper hand and a half-laid plot don't count. Asking neither pauses nor unpauses. Keep this rock has the focus, and it or Escape changes nothing.
- There's no undo, and reloading the page wipes everything without asking.
- On a phone held sideways, which is any window from 568 to 956 pixels wide and from 320 to 440 tall, the rock is at least two thirds as tall as the window and wholly on the first screen. The tools and notes are under it, and the page scrolls.

## Limits

The figures here were measured with Neither, except for the one about the upper hand.

- The count of cells that live by trade alone goes by the routes on the rock as it is now, and doesn't trace where each unit came from. So a faint spill of sunlight over the Sealed wall gets over 150 cells counted, erasing part of the sun on Far shores adds about 100 at once, and about a quarter of those counted on Hillside or Far shores die within the next 28 seconds.
- A packed lunch comes from nowhere. So cells with no route to one of the goods can live for four minutes or more, by buying newcomers' lunches.
- Neighbors can miss a bargain that would suit both, as about one pair in eight does on Hillside.
- Prices are whole units, so the side without the upper hand gains more than the other in about a quarter of swaps.
- A shower can dim a very faint sun's harvest to nothing, though the card says that the cell is waiting for it.
- Holding P or F down toggles the pause or Fast forward at each repeat of the key.
- On a small phone, Upper hand is reached by scrolling.
- The frame rate on a real GPU hasn't been measured, since the tests draw in software.

## What's proved

These hold for any holdings, cracks and upper hand, whatever the viewer has done. They cover the simulation and the numbers that it hands to the page. No proof covers what the page draws, or says that it can't stop with an error.

SPEC.md has three rules, and all are proved.

1. **A swap happens only when both cells are better off.** Each can pay, has room, and strictly gains.
2. **Trading never creates or destroys a unit of either good.** The cells always hold just what they've gathered, less what they've eaten or lost.
3. **Nothing is traded across a crack.** No swap crosses a cracked border, so trading leaves the totals of any cells that cracks surround as they were.

These are proved too.

- **The records of the swaps account for all that trading changed.** Each swap starts from what the earlier ones left, and no pair swaps twice in a round.
- **Cells don't simply refuse.** If two neighbors with no crack between them would both gain by swapping one for one, at least one of them is better off after that round's trading.
- **The upper hand changes only the price.** With Neither, two cells split the difference. Otherwise the stronger side gets the best price at which both still gain and have room, and never does worse than with Neither. Every round is played with the setting that's in force. Changing it leaves the rock and the plots as they were, and no brush, plot or Start over changes it.
- **Goods pass between cells only by swaps.** Beyond those, a living cell's goods change only by its own harvest and meal, and a new cell starts with just its packed lunch. A harvest gives no sugar in the shade, and no minerals away from a vein.
- **A cell dies only if it starves or is at a snail's mouth,** and one that can't eat does die. Bare rock holds no goods. If cracks surround bare rock that has no sun or ore, it stays bare.
- **Painting, calling for rain and setting down a snail move no goods.** Short of starting over or changing the rock, goods change only in a round, and cracks only by a brush, whichever control is used.
- **Each brush does only its own job.** Only Crack makes a crack. Erase is the only brush that mends one or takes away sun, ore or a snail, and it adds no sun or ore. Sunlight leaves veins alone, Vein leaves sunlight alone, and Crack leaves both. No brush leaves a gap that's one border wide, or sun or ore too faint to yield a unit in clear weather.
- **The rock is changed only after the viewer has agreed, or the page has found no work to lose.** The new rock starts out playing, and Start over never pauses or unpauses.
- **Nobody is counted as living by trade alone on a side of a crack that has no sun or no vein,** or on a rock that lacks either.
- **The card shows a cell's largest purchase and sale of sugar** in the latest round, with what each side really gained. A line is blank only if there was no such swap.
- **The card never takes a cell to be starving if its next harvest would feed it,** in any weather. It always does if even a harvest in clear weather wouldn't.
- **A cracked border has no flow** for a river to be drawn from.
- **Every plot's accounts balance, and no line is made to fit.** Held now is the sum of what its cells hold. Gathered and Eaten or lost are how far its cells' own totals have risen from the plot's starting figures, and all the cells' totals add up to the books. Each round adds to Came in and Went out just the swaps that crossed its edge.
- **Plots only watch.** After any number of rounds, the rock is what it would be by itself, and laying a plot, removing one or Count from now leaves it as it was. No brush changes a plot, and nor does a drag that lays another or is refused. No two plots have the same letter.

## What's only tested

- Each of the seven rocks plays out to a recorded checksum with Neither, both as it comes and with more painting. Rivers form, cells far from both supplies live by them, and with a crack between the supplies nobody in the middle lasts.
- A round makes the other swaps that neighbors agree on, beyond those of one for one.
- Harvests are of the right size, the lichen grows and spreads, showers come, and snails wander and make way for a ninth.
- The borders are those of a honeycomb, a drawn line cracks the right ones and leaves no leak, and the picture shows every gap. Paint lands under the pointer, and the eraser takes nothing from outside its ring.
- The right cells are counted as living by trade alone, the card's title and words fit its cell, and the rivers have the right size and direction.
- A plot has the right cells, letter, starting round, starting figures, cells alive and well-being, and the chart has the right points and marks. Came in and Went out are also compared with a slow model.
- The page finds just the work that there is to lose, and keeping the rock changes nothing. Start over, the list of rocks and Upper hand do what the rules say, and the shortcuts work whichever control has the focus. The tests use the mouse, keys and fingers.
- The page shows the right picture, books, card, accounts and chart, the rock is large enough in 95 short, wide windows, and the lesson above goes as it says.

## The code

It's all in `site/src`. The simulation runs on the CPU, and the picture uses no images or meshes.

| For | Read |
|-|-|
| The rules of trade, which are the place to start | `barter.stet` and `market.stet` |
| A cell's life, and a round with its weather and snails | `lichen.stet` and `rock.stet` |
| Painting, and turning a line into cracks | `brushes.stet` and `fracture.stet` |
| The books, who lives by trade, and the lens's card | `census.stet`, `routes.stet` and `portrait.stet` |
| The plots, and their figures for the page | `study.stet`, `plot.stet`, `history.stet`, `accounts.stet` and `chart.stet` |
| The words that the claims are written in | `promises.stet`, `prices.stet`, `fates.stet` and `balance.stet` |
| Pointers and keys | `input.stet`, `gesture.stet`, `plot_tool.stet` and `keys.stet` |
| The settings, the waiting orders, and the work that a new rock would wipe | `controls.stet` and `work.stet` |
| Each frame, which carries out the orders and plays the world | `session.stet` and `world.stet` |
| The picture, and the rest of the page | `picture/`, `panels/` and `app.stet` |

The tests of `x.stet` are beside it in `x.tests`, and their shared helpers are in `helpers/`. `layout.tests` tests the style sheet, and `lesson.tests` follows the lesson.

The page uses Stet's look, icons, dialog, tabs, toasts, tooltips and shortcuts. It leaves out extra/data_table, since the books and the accounts are a few fixed lines with nothing to sort or select. It leaves out extra/zoomable and extra/gestures, since a drag has to paint and the lens does the magnifying. Stet has no part for charts, so the chart is plain SVG. Upper hand is the look's segmented buttons, since the arrow keys in a list would put each setting that they pass in force.
