# Sugar for Minerals

A lichen grows on a boulder, and its cells barter. Sunny cells make sugar, cells on a vein gather minerals, and every cell needs both. Neighbors swap whole units, exchange rates show as bands of color, and rivers of trade appear that nobody planned. After each shower the lichen spreads over the rock. In the dry spell that follows, it dies back toward the cells that live by passing goods along.

You can paint sunlight, veins and cracks, erase them, set down snails, and call for rain. A hand lens shows what one cell holds, and what it and its neighbor gained by its latest swaps. Study plots keep accounts for parts of the rock, and chart them over time. Upper hand lets the sellers of one good set every price. Time can be paused, stepped a round at a time or hurried. Each of seven rocks comes with a question for a class, and `?` explains the rest.

    stet run      # serves it at http://127.0.0.1:8080, for a browser that has WebGPU
    stet prove    # proves the claims
    stet test     # runs the tests, of which those that open the page take a few minutes

## The rules

The brief left these open, and this is how they were settled.

- **Needs.** A cell's well-being is its sugar times its minerals, so it values whichever it lacks. It has room for 50,000 of each.
- **Swaps.** In each round, each pair of neighbors may swap once. They pick a lot of the scarcer good, and split the difference between the least that one would take and the most that the other would pay, unless one side has the upper hand.
- **Life.** Every eighth round a cell harvests, and then eats 1 unit of each good and 1 more for each 80 that it holds. If it can't, it dies, and what it held is lost.
- **Growth.** Spores take wherever there's sun or ore, and a cell that's trading spreads to damp rock beside it, though not across a crack. A new cell brings 300 of each good, which the books count as gathered. Its parent pays nothing.
- **Weather.** A shower crosses every 28 seconds. It dims the sun and dampens bare rock, as a snail's slime does too.
- **Snails.** The rock has room for eight. Setting down another removes the oldest.
- **Cracks.** A line cracks every border that it crosses. If it starts or ends within half a cell of an older crack, the two are joined. No gap between two cracks, or between a crack and the lichen's edge, is just one border wide, since it could be too small to see. A line that would leave such a gap closes it, and the eraser won't open one.
- **Living by trade.** The books count a cell as living by trade alone if it has no sun or ore, has outlived its packed lunch or has more of both goods than that gave it, and is joined to both sunlight and a vein by living cells with no crack between them. A crack that cuts it off ends this at once. The cell needn't die, though. It becomes a *castaway*, and may hang on for minutes by buying the lunches of newcomers. The count goes by the rock as it is now, and doesn't trace where each unit came from.
- **Running out.** The lens's card says that a cell starves unless it trades only if it has no sugar and no sun, or no minerals and no vein. Any other cell that has run out is waiting for its next harvest.
- **Starting over** wipes the viewer's painting, with no question and no undo, and so does reloading. Start over leaves a paused rock paused at round 0, so that two runs can be set up alike, and a running one running.
- **Choosing another rock** asks first if there's a plot, or if Sunlight, Vein, Crack or Erase has been used since this rock last started, even if the brush changed nothing. Snails, rain, the upper hand and a plot that's only half laid don't count. Keep this rock has the focus, and it or Escape changes nothing. Asking neither pauses nor unpauses. Change rock wipes the painting, plots and chart, and the new rock starts playing from round 0.
- **On a phone held sideways,** which is any window from 568 to 956 pixels wide and from 320 to 440 tall, the rock is at least two thirds as tall as the window, and wholly on the first screen. The tools and notes are under it, and the page scrolls.

Two of those rules have limits that a class may notice. The figures here and under What's proved were measured with no upper hand.

- **"Live by trade alone" counts by routes.** So a faint spill of sunlight over the Sealed wall gets over 150 cells counted, erasing part of the sun on Far shores adds about 100 at once, and about a quarter of those counted on Hillside or Far shores die within the next 28 seconds.
- **A packed lunch comes from nowhere.** So cells with no route to one of the goods can live for four minutes or more, by buying newcomers' lunches.

## Upper hand

This choice is under the tools, and has three settings: Neither, Sugar sellers and Mineral sellers. In any swap, the sugar seller is the cell that hands over sugar, and the mineral seller is the other. The page opens with Neither, where the two split the difference.

- **Only the price changes.** Whether two neighbors swap, and the lot of the scarcer good, are the same at every setting. The price is what's paid for the lot in the other good.
- **The side with the upper hand takes all that it can get.** The price is the weaker side's break-even, which would leave its well-being just where it was, moved to the next whole unit in its favor. So the weaker side still gains, if only a little, even when its break-even is a whole number. If cells hold 90 / 10 and 10 / 90, whose break-evens for 40 minerals are 72 and 8 sugar, the first pays 9 with Sugar sellers and 71 with Mineral sellers. A cell is never paid more than it has room for.
- **It covers the whole rock, from the next round.** Changing it moves no goods and restarts nothing. Start over keeps it, and choosing another rock puts it back to Neither.
- **Each change is marked on the chart,** even if it's undone in the same round. Choosing the setting that's already in force does nothing.

## Study plots

A plot measures one part of the rock over time. Plots only watch, so the rock plays out the same with or without them.

- **Laying one.** With the Plot tool (key 7), drag from corner to corner. On the keyboard, press Enter at one corner, move with the arrow keys, and press Enter at the other. Shift with an arrow starts one too, and Escape gives it up. A plot's cells are those on the boulder whose centers are in the rectangle or on its edge, living or bare. A rectangle with no cells lays nothing. Nor does a tap, which is any press that ends within half a cell of where it began.
- **Room for three.** They're A, B and C, and a fourth is refused with a message. A new plot takes the first free letter. Plots may overlap and span cracks. Each is outlined and lettered in its own color, and the lens magnifies the outline. The eraser leaves them alone, and each has a Remove button.
- **Accounts.** For each good, Held at start + Gathered + Came in − Went out − Eaten or lost is exactly Held now. Gathered and Eaten or lost mean what they do in the books. Came in and Went out count only swaps between a cell inside and a cell outside, and aren't netted. Every round counts, and no line is worked out from the others.
- **Well-being** is the average of sugar times minerals over all of a plot's cells, with bare ones as 0, rounded down.
- **Count from now** restarts every plot's accounts at the same round, and leaves the chart alone.
- **The chart** shows well-being, cells alive or trade, on a scale from zero. Trade is the units of both goods that came in during the 60 rounds before a point. A plot gets a point at each multiple of 60, once it has been there for 60 rounds. A point or a mark leaves the chart when it's 10,800 rounds old.
- **Marks** show each round at which the viewer changed the upper hand or used Sunlight, Vein, Crack or Erase, even if the brush changed nothing or there was no plot yet. Rain and snails aren't marked.
- **Start over** keeps the plots where they are, with fresh accounts and an empty chart. Choosing another rock removes them.
- **The Plots tab** has the chart and the accounts, and the other tab has the books and the lens's card. Picking up the Plot tool or laying a plot turns to the first, and picking up the lens turns to the second.

## What's proved

These hold for any holdings, cracks and upper hand, and whatever the viewer has done. They cover the simulation and the numbers that it hands to the page. How the page shows those numbers is only tested, and no proof says that it can't stop with an error.

**Trade** (`barter.stet`, `market.stet`)

- **A swap happens only when both cells gain.** Each can pay, has room, and ends up strictly better off. After a round's trading, every cell either has just what it had or is better off.
- **Trading never creates or destroys a unit** of either good. What the cells hold always equals what they've gathered less what they've eaten or lost.
- **Nothing is traded across a crack.** No swap is across a cracked border, and trading leaves the totals of any group of cells that cracks surround just as they were. Which borders a drawn line cracks is only tested.
- **Every swap is recorded, and the records account for all that trading changed.** Each cell ends with what it had, plus what it got, less what it paid. Each swap starts from what the earlier ones left, and no pair swaps twice in a round.
- **Cells don't simply refuse.** If two neighbors with no crack between them would both gain from a swap of one for one, at least one of them is better off after that round's trading. That a round makes the other swaps that neighbors agree on is only tested. Neighbors can also miss a bargain that would suit both, as about one pair in eight does on Hillside.

**Upper hand** (`prices.stet`, `rock.stet`, `session.stet`)

- **With Neither, any two holdings strike just the bargain that they did before there was an upper hand.** `prices.stet` keeps a copy of the old rule. That whole rocks then play out as they did is only tested.
- **For the same two holdings, the setting changes only the price,** and not whether they strike a bargain or the size of the lot.
- **The side with the upper hand gets the best price at which both cells still gain and have room,** in every swap. For the same two holdings, it never gives more or gets less than it would with Neither. Prices are whole units, so the weaker side can still gain more, and does in about a quarter of swaps.
- **Changing it leaves the rock and the plots as they were.** Every round is played with the setting that's in force, and no brush, plot or Start over changes that. That the buttons set it, and that another rock puts it back to Neither, are only tested.

**The round that the page plays** (`rock.stet`)

- **Goods pass between cells only by those swaps.** Beyond them, a living cell's goods change only on its own turn, by its own harvest and its own meal. A new cell starts with just its packed lunch. So life, growth and snails can't hand goods from one cell to another.
- **A harvest gives no sugar in the shade, and no minerals away from a vein.** How much it does give is only tested.
- **A cell dies only if it starves or is at a snail's mouth,** and one that can't eat does die. Bare rock never holds any goods.
- **The lichen doesn't grow across a crack.** Bare rock that cracks surround, with no sun or ore, stays bare. That the lichen grows at all is only tested.

**The viewer** (`rock.stet`, `controls.stet`, `app.stet`)

- **Painting, calling for rain and setting down a snail move no goods.** Only the crack brush makes a crack, and only the eraser mends one. Sunlight doesn't change veins, a vein doesn't change sunlight, and a crack changes neither.
- **No brush but the eraser takes away sun, ore or a snail,** and the eraser adds no sun or ore. A snail also goes when a ninth is set down, which is only tested.
- **A cell has sun or ore only if that yields at least a unit** in clear weather, even at a brush's faint edge.
- **No brush leaves a gap that's one border wide.** Which borders meet at each corner, and that the picture shows every wider gap, are only tested.
- **No control can go around these rules.** Short of starting over, goods change only in a round, and cracks only by a brush.
- **The rock is changed only after the viewer has agreed, or the page has found no work to lose.** Finding the work is only tested, and so is that keeping the rock changes nothing.
- **Start over never pauses or unpauses, and another rock always starts out playing.** That the button and the list call those steps, and that the rock is then at round 0, are only tested.

**The figures** (`census.stet`, `routes.stet`, `portrait.stet`, `world.stet`)

- **Nobody is counted as living by trade alone on a side of a crack that has no sun or no vein,** or on a rock that lacks either. The books' count is 0 whenever cracks keep all the sun apart from all the veins. Any other count, who is in it, and the card's title for a cell are only tested.
- **The card's Bought and Sold lines are the cell's largest purchase and sale of sugar** in the latest round, with what each side really gained. A line is blank only if there was no such swap.
- **The card never says that a cell starves unless it trades, if its own next harvest would feed it,** in any weather. It does say so whenever even a harvest in clear weather wouldn't. Its other words are only tested.
- **A cracked border has no flow** for a river to be drawn from. The size and direction of the other flows are only tested.

**Plots** (`plot.stet`, `accounts.stet`, `world.stet`)

- **Every plot's accounts balance,** for each good.
- **No line is made to fit.** Held now is the sum of what the plot's cells hold. Gathered and Eaten or lost are how far those cells' own running totals have risen from the plot's starting figures, and all the cells' totals add up to the books. Each round adds to Came in and Went out exactly the swaps that crossed the plot's edge, and never lowers either. That the starting figures are right, Held at start among them, is only tested.
- **Plots only watch.** After any number of rounds, the rock is just what it would be by itself. Laying a plot, removing one and Count from now leave the rock as it was.
- **No brush changes a plot,** and nor does a drag that lays another or is refused. No two plots have the same letter.

## What's only tested

- That with Neither, every cell on each of the seven rocks holds at round 2,000 what it did before there was an upper hand, going by a recorded checksum. That the buttons choose the setting, by keyboard and touch too, that another rock puts it back to Neither, and that the chart marks each change.
- That the same painting at the same rounds gives the same holdings on each rock as it always has, going by a checksum too.
- That the page asks before changing the rock just when there's work to lose, over drawn sequences of deeds by mouse, key and finger. That each story on the lens's card fits its cell, and that the rock is large enough in 95 short, wide windows.
- Which cells are in a plot, which letter it gets, the round that it counts from and what it held then, its cells alive and well-being, the chart's points and marks, and that Start over keeps plots and another rock removes them. The tests compare these with worked cases, and Came in and Went out with a slow model too.
- That the lattice's borders are those of a honeycomb, and that a drawn line leaves no gap. The tests draw lines from top to bottom and from side to side, closed rings, and lines that start or end on an older crack.
- That paint lands under the pointer, that the eraser takes nothing from outside its ring, that the arrow keys can put the lens on every cell, and that the shortcuts work whichever control has the focus.
- Where sunlight, veins and the eraser reach, the size of harvests, when and where the lichen spreads, rain, and the paths of snails.
- That rivers form, that cells far from both supplies live by them, and that with a crack between the supplies nobody in the middle lasts.
- All that the page shows. Its tests look in the picture for the bands, sunlight, crystals, cracks, threads, sparks, rain, snails, lens and plots, and read back the books, the cell's card, the plots' accounts and the chart. They use a GPU that's drawn in software, so the frame rate on a real one hasn't been measured.

## The code

It's all in `site/src`. Start with `barter.stet` and `market.stet`, which have the rules of trade. `lichen.stet` has a cell's life, and `rock.stet` puts them together with the weather and the snails. `fracture.stet` turns a line into cracks and closes narrow gaps, and `routes.stet` finds who lives by trade. `study.stet` holds the plots, `plot.stet` and `history.stet` watch one, and `accounts.stet` and `chart.stet` get their figures ready for the page. `promises.stet`, `prices.stet`, `fates.stet` and `balance.stet` define the words that the claims use. The simulation runs on the CPU, and `picture/` draws it, with no images or meshes. `session.stet` runs each frame, and `panels/` has the rest of the page.

The page uses Stet's look, icons, dialog, tabs, toasts, tooltips and shortcuts. It leaves out extra/data_table, since the books and a plot's accounts are a few fixed lines with nothing to sort or select. Stet has no part for charts, so that's plain SVG. Upper hand is the look's segmented buttons, since the arrow keys in a list would put each setting that they pass in force. It leaves out extra/zoomable and extra/gestures too, since a drag has to paint, and the lens does the magnifying.
