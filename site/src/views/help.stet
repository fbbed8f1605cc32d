// How to use the page, and how it gets its figures.
import widgets/dialog
import widgets/shortcuts
import ../state/commands

pub view Help(on.close) {
  <dialog.Dialog class="help" aria-label="How it works" on.close={on.close()}>
    <h2 tabindex="-1" autofocus>"How it works"</h2>
    <h3>"Drawing the river"</h3>
    <p>
      "Add places with the buttons above the map, and press one to enter its figures. "
      "To wire two, drag from the dot on the first to the second. "
      "A tributary flows to a pond, and a pond has one station and one spillway. "
      "Those flow on to another pond, or to an outlet."
    </p>
    <h3>"Flows and prices"</h3>
    <p>
      "A flow is 0 to 20,000 m³/s, and a price is Nu 0 to 100, each to two places. You may write 1,200 for 1200. "
      "An entry that’s refused stays open, and shows its rule. If you leave its cell, the old figure comes back, and the window’s corner says why. "
      "A paste that has a bad cell changes nothing, and the corner names the first."
    </p>
    <h3>"Each hour, at each pond"</h3>
    <ol>
      <li>"The riverbed gets its reserve, or all there is if that’s less."</li>
      <li>
        "The working turbines take what they can of the water above the pond’s lowest level. Below their lowest selling price, they take only what the pond has no room for."
      </li>
      <li>"The pond keeps what fits."</li>
      <li>"The rest is lost over the spillway."</li>
    </ol>
    <h3>"A pond’s lowest level"</h3>
    <p>
      "Near a pond’s bottom, the intake draws air and silt. So its station takes only what the pond holds above its lowest level, counting the water that arrives in that hour. "
      "That’s so at every dam, with the shutdown and without it, in a drawdown or at a good price. "
      "The level can be from 0 up to the starting storage."
    </p>
    <p>
      "The water below the level still counts as stored, and as leftover. "
      "The riverbed still comes first, so its reserve can take the pond below the level when too little arrives."
    </p>
    <h3>"Pricing a date"</h3>
    <p>
      "The river is run without the shutdown and with it, from the lead-in’s first hour. With a lead-in of 0, that’s the hour that the turbines stop. "
      "Earnings, spill and shortfalls count the lead-in too. "
      "Every run begins with each pond at its starting storage, and with its first month’s steady flow already traveling. "
      "Water that’s only been held can still be sold, so the worth of any extra leftover comes off the earnings lost. "
      "To rank by earnings alone, have leftover water sell at Nu 0."
    </p>
    <h3>"Spilled or held"</h3>
    <p>
      "What the station went without is how much less it took, added up over the stopped hours in which it took less. "
      "Any extra that its working turbines took in the other stopped hours was held, and sold during the stop. "
      "The parts add up to all that it went without."
    </p>
    <h3>"Drawing the pond down"</h3>
    <p>
      "A drawdown makes room in the pond in the lead-in’s last hours. The station ignores its lowest selling price, and takes all that it can once the riverbed has its reserve, down to the pond’s lowest level. "
      "Other stations keep their usual rule, and the run without the shutdown has no drawdown."
    </p>
    <p>
      "A date’s choices are 0 hours, 3, 6 and so on, up to the lead-in. 0 is always allowed. "
      "Another is allowed only if it meets all three of these conditions."
    </p>
    <ul>
      <li>
        "Over the whole run, it spills less at the stopped dam than every shorter choice, allowed or not."
      </li>
      <li>"Over the whole run, it leaves no riverbed with less water than 0 does."</li>
      <li>
        "There’s no hour, before the stop, during it or after it, in which the stopped dam spills less than it does in that hour without the shutdown. "
        "So a drawdown gets no credit for water that would have spilled anyway."
      </li>
    </ul>
    <p>
      "The date takes the cheapest that’s allowed, or the shorter of two that tie. Its saving is the cost with 0, less its cost."
    </p>
    <p>
      "The extra water that the station takes in the lead-in is sold beforehand. "
      "With a drawdown, another part of the missed water may be below zero, as when the pond ends lower than it would have. "
      "What’s lost over the spillway never is."
    </p>
    <h3>"The two warnings"</h3>
    <p>
      "A cost is final once every choice of drawdown, allowed or not, ends like the run without the shutdown: with the same water in each pond, and on its way there hour by hour. Until then it’s marked as an estimate."
    </p>
    <p>
      "A date is flagged if, in any hour, any dam’s riverbed gets less of its reserve than in that same hour without the shutdown. "
      "More water in another hour doesn’t make up for it. "
      "The headline and the workings say in how many hours it gets less, and how much less in those hours. "
      "A dam’s shortfall is still its total over the whole run."
    </p>
    <h3>"Keys"</h3>
    <p>
      "On the map, Tab goes from place to place, Enter selects one, the arrows move it, and Delete removes it."
    </p>
    <p>
      "In the flows and the prices, Enter or the up or down arrow finishes an entry and moves on. "
      "Left and right do too if you began by typing over the cell. If you opened it with Enter, F2 or a double press, they move the caret. "
      "Escape drops an entry."
    </p>
    <shortcuts.Sheet commands={commands.all}/>
    <footer><button class="primary" on.click={on.close()}>"Close"</button></footer>
  </dialog.Dialog>
}
