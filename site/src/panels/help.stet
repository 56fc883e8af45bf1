// The page's explanation of itself.
import widgets/dialog { Dialog }
import widgets/shortcuts
import ../keys

pub view Help(on.close) {
  <Dialog class="help" aria-label="How it works" on.close={on.close()}>
    <h2 tabindex="-1" autofocus>"How it works"</h2>
    <p>
      "A lichen is two living things in one. An alga makes " <b class="sugar">"sugar"</b>
      " from sunlight, and a fungus gathers water and " <b class="minerals">"minerals"</b>
      ". Real lichens don't haggle, but this toy imagines that they do."
    </p>
    <h3>"The bargain"</h3>
    <p>
      "A cell's well-being is its sugar times its minerals, so it values whichever it lacks. One "
      "with 90 sugar and 10 minerals scores 900, and so does a neighbor with 10 and 90. If they "
      "swap 40 for 40, each has 50 of both and scores 2,500. Nothing was made, and both gained."
    </p>
    <h3>"The upper hand"</h3>
    <p>
      "Two neighbors pick a lot of the scarcer good, and usually split the difference on its price. "
      "Give the upper hand to the " <b class="sugar">"sugar sellers"</b> " or the "
      <b class="minerals">"mineral sellers"</b>
      ", and in every swap the cell that hands over that good takes all that it can get. Its "
      "neighbor does only just better than break even. In the swap above, those 40 minerals would "
      "cost 9 sugar if sugar sellers had the upper hand, and 71 if mineral sellers did."
    </p>
    <p>
      "The setting covers the whole rock from the next round, and changing it moves no goods. Start "
      "over keeps it, and choosing another rock puts it back to Neither."
    </p>
    <h3>"The rivers"</h3>
    <p>
      "A cell with no sun and no vein can buy sugar where it's cheap and sell it where it's dear, "
      "and eat the difference. The richer it gets, the more it can carry, so trade gathers into "
      "rivers. Gold sparks follow the sugar, and blue ones follow the minerals."
    </p>
    <h3>"The rain"</h3>
    <p>
      "After a shower the lichen spreads over the damp rock, and each new cell brings a packed "
      "lunch. Every cell eats both goods, and dies when it runs out of either. So in a dry spell, "
      "you can see who really lives by trade. A cell that's cut off from the sun or the veins may "
      "hang on by buying newcomers' lunches, but the books don't count it as living by trade."
    </p>
    <h3>"Study plots"</h3>
    <p>
      "With the Plot tool, drag from corner to corner to mark out part of the rock. There's room for "
      "three plots, and they only watch. For each good, what a plot held at the start, plus what it "
      "gathered and what came in, less what went out and what was eaten or lost, is what it holds "
      "now. Only swaps across its edge count as coming in or going out. Its well-being is the "
      "average for its cells, with bare ones as 0."
    </p>
    <p>
      "The chart gets a point every 60 rounds, and covers the latest 10,800. Trade is all that came "
      "in during those 60 rounds, and a dashed line marks where you used a brush to paint, crack or "
      "erase, or changed the upper hand. Count from now restarts all the accounts together, for a "
      "fair comparison. Start over keeps the plots, so that you can repeat an experiment, and "
      "choosing another rock removes them."
    </p>
    <h3>"Starting over"</h3>
    <p>
      "Start over wipes your painting and goes back to round 0, without asking. A paused rock stays "
      "paused there, so that you can set up two runs alike, and a running one goes on running."
    </p>
    <p>
      "Choosing another rock asks first if there's a plot, or if you've used Sunlight, Vein, Crack or "
      "Erase since this rock last started. Keep this rock, or Escape, changes nothing. Change rock "
      "wipes the painting, plots and chart, and sets the new rock playing. Reloading the page wipes "
      "them without asking."
    </p>
    <h3>"Keys"</h3>
    <p>
      "On the rock, the arrow keys move your tool. Hold Shift to draw, or press Enter to tap. To lay "
      "a plot, press Enter at one corner and again at the opposite one, or Escape to give it up."
    </p>
    <shortcuts.Sheet commands={keys.commands}/>
    <footer><button class="primary" on.click={on.close()}>"Back to the rock"</button></footer>
  </Dialog>
}
