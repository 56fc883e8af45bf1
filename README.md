# Sugar for Minerals

A lichen grows on a boulder, and its cells barter. Sunny cells make sugar, cells on a vein gather minerals, and every cell needs both. Neighbors swap whole units, exchange rates show as bands of color, and rivers of trade appear that nobody planned. After each shower the lichen spreads over the rock. In the dry spell that follows, it dies back toward the cells that live by passing goods along.

You can paint sunlight, veins and cracks, erase them, set down snails, and call for rain. A hand lens shows what one cell holds, and what it and its neighbor gained by its latest swaps. Time can be paused, stepped a round at a time or hurried. Each of seven rocks comes with a question for a class, and `?` explains the rest.

    stet run      # serves it at http://127.0.0.1:8080, for a browser that has WebGPU
    stet prove    # proves the claims
    stet test     # runs the tests, of which those that open the page take a few minutes

## The rules

The brief left these open, and this is how they were settled.

- **Needs.** A cell's well-being is its sugar times its minerals, so it values whichever it lacks. It has room for 50,000 of each.
- **Swaps.** In each round, each pair of neighbors may swap once. They pick a lot of the scarcer good, and split the difference between the least that one would take and the most that the other would pay.
- **Life.** Every eighth round a cell harvests, and then eats 1 unit of each good and 1 more for each 80 that it holds. If it can't, it dies, and what it held is lost.
- **Growth.** Spores take wherever there's sun or ore, and a cell that's trading spreads to damp rock beside it, though not across a crack. A new cell brings 300 of each good, which the books count as gathered.
- **Weather.** A shower crosses every 28 seconds. It dims the sun and dampens bare rock, as a snail's slime does too.

## What's proved

These hold for any stocks and any cracks. The claims are in `barter.stet` and `market.stet`.

- **A swap happens only when both cells gain.** Each can pay, has room, and ends up strictly better off. After a whole round, every cell either has just what it had or is better off.
- **Trading never creates or destroys a unit** of either good. What the cells hold always equals what they've gathered less what they've used, and no other module can write those figures.
- **Nothing is traded across a crack.** No swap is across a cracked border, and a round leaves the totals of any group of cells that cracks surround just as they were.
- **Cells don't simply refuse.** If two neighbors with no crack between them would both gain from a swap of one for one, they make some swap when they're asked, and so the round isn't empty. They can miss a bargain that only works at some other size.

## What's only tested

- That every pair of neighbors is asked in each round.
- That a line which you draw cracks every border that it crosses, and leaves no gap.
- Harvests, meals, growth, rain and snails, and that bare rock holds no goods.
- That rivers form, that cells far from both supplies live by them, and that a crack ends this.
- All that the page shows. Its tests look in the picture for the bands, sunlight, crystals, cracks, threads, sparks, rain, snails and lens, and read back the books and the cell's card. They use a GPU that's drawn in software, so the frame rate on a real one hasn't been measured.

## The code

It's all in `site/src`. Start with `barter.stet` and `market.stet`, which have the rules of trade. `lichen.stet` has a cell's life, and `rock.stet` puts them together with the weather and the snails. The simulation runs on the CPU, and `picture/` draws it, with no images or meshes. `session.stet` runs each frame, and `panels/` has the rest of the page.

The page uses Stet's look, icons, dialog, tooltips and shortcuts. It leaves out extra/data_table, since the books are four fixed lines with nothing to sort or select. It leaves out extra/zoomable and extra/gestures too, since a drag has to paint, and the lens does the magnifying.
