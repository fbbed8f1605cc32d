# River Cascade Revenue Planner

A web page that prices a turbine outage across a whole river, for the accounts office of a Bhutanese
hydropower company. It follows the water downstream hour by hour, with and without the shutdown,
tells water that's spilled from water that's only held for later, and ranks the proposed dates.

It has no server, and keeps the plan in the browser. It's written in Stet, whose pages are
experimental, and it has been tried only in Chromium.

    stet run --watch    # serves it at http://127.0.0.1:8080
    stet prove          # proves its claims
    stet test           # runs its tests, most of the page's in Chromium
    stet release        # writes the site to site/dist

## Using it

A first visit shows a made-up river with three dams. **New** gives an empty one.

1. **Draw the river.** Add tributaries, ponds, stations, spillways and outlets, and drag from a
   place's dot to wire it. Press a place to enter its flows, storage, turbines or travel time.
   Its panel can wire it too. There, a station or a spillway has to be unwired from one pond before
   another can choose it. A spillway that's added while a station is selected is wired to that
   station's pond, if the pond has none, and so is a station that's added after a spillway.
2. **Enter the prices,** by the hour, for weekdays and weekends. Prices and flows can be pasted from
   a spreadsheet.
3. **Describe the shutdown, and propose dates.** Give it a lead-in, and the page finds how long to
   draw the pond down for. *Search the year* prices 84 more dates, and can be closed while it works.
4. **Read the answer.** Pick a date to play it on the map, and to see its workings below. **Save**
   gives the plan as a file, and the results as CSV.
5. **Print it** on upright A4. The paper has every row and column, the warnings and the shutdown's
   figures, and no buttons or empty fields.

An entry that's refused shows its rule inside the window, and nothing else. If the field is then left,
its old value comes back, and the rule shows for a moment more in the window's corner.

In the cells for flows and prices, up and down finish an entry as Enter does, and move one cell that
way if there is one. Page Up and Page Down finish it too. So do left and right, if the entry was begun
by typing over the cell. If it was opened by Enter, F2 or a double press, they move the caret.

A cell takes the same spellings as the other fields, such as 1,200, whether they're typed or pasted. In
a browser whose language has a decimal comma, that's 3,5 instead. An entry that's refused at Enter, Tab
or an arrow stays open, with its rule beside it. If the cell is left in any way but Escape, the
window's corner names the month or hour, and gives the rule. A refused entry waits while another window
is in use. A paste with a bad cell changes nothing, and the corner names the first. The corner also
tells of a paste that doesn't fit, or that lies over a column that can't be changed.

The browser is the plan's home. One that's killed can lose its last minute of changes, and Undo
doesn't outlast a reload. A saved plan that can't be read is set aside at the next change. While the
browser holds it, in place or set aside, the page offers its exact text as a file.

Tabs share one plan. If a tab has missed another's change, the next thing that's done in it only
brings it up to date, and it asks you to try again.

## How a date is priced

The brief leaves these open, so they were decided here or by the owner.

- Each date is run without the shutdown and with it. The runs begin a **lead-in** of 0 to 72 hours
  before the turbines stop, and end some days after they're back. The ponds begin at their starting
  storage, and the reaches with the steady flow of the month in which the runs begin. Earnings, spill
  and shortfalls count the lead-in too. A plan that was saved without a lead-in has one of 0.
- Each hour a pond supplies its riverbed and then its turbines, keeps what fits, and spills the
  rest. Below a station's lowest selling price, it runs only to avoid spilling. Only a drawdown
  looks ahead: apart from what's below the lowest level, no water is kept for a later hour's riverbed.
- A date's cost is the earnings lost, less the worth of the extra leftover water. That's what all of
  it would earn at every station ahead of it, at a price that the clerk sets. At Nu 0,
  dates are ranked by earnings alone. Of two that cost the same, the earlier is first. Each dam's
  extra leftover is valued in whole kWh, rounded toward zero. It passes a station whose limit is 0
  by the spillway, and earns nothing there.
- A station's yield doesn't vary with its pond's level. Its energy is rounded down to whole kWh each
  hour, and its earnings are then exact to the chhertum.
- A station draws on one pond, which may hold 0 m³. Water that isn't wired anywhere counts as gone
  downstream, and the map marks the loose end.
- "Extra spill" is the sum over all dams, so water that spills twice counts twice, as the page says.
  "Lost over the spillway" is the stopped dam's alone.
- What the station **went without** is how much less it took, added up over only those stopped hours in
  which it took less than without the shutdown. What it took extra in the other stopped hours is
  **Held, and sold during the stop**, which shows only when it isn't 0. "No water had to wait" shows
  only when the station went without none.

## A pond's lowest level

- Each pond has a **lowest level**, in whole m³. Its station takes only what the pond holds above that
  level, counting the hour's arrivals, once the riverbed has its reserve. The pond may end the hour
  exactly at the level. That holds at every dam, in both runs, in a drawdown or at a good price.
- A pond goes below its level to supply its riverbed, and for nothing else. The station then takes
  nothing until the pond is above it again.
- The water below the level is still stored water: on the map, in the charts, in the water account and
  as leftover. The level plays no part in the steady flow that a run begins with.
- The level is from 0 up to the starting storage. An entry of either that breaks this is refused, with
  a message that gives the other, and so is a saved plan. A lowered capacity takes both down to fit,
  as one step to undo, and the page says which it lowered.
- The example, a new pond and a plan that was saved without levels have a level of 0.

## Drawing the pond down

- **A drawdown** fills the lead-in's last hours. In them the chosen station ignores its lowest price,
  and takes all that it can after the riverbed, down to the pond's lowest level. The run without the
  shutdown never has one.
- A date's choices are 0 hours, 3, 6 and so on, up to the lead-in. 0 is always allowed. Another is
  allowed if all three of these hold:
  - Over the whole run, it spills less at the stopped dam than every shorter choice, allowed or not.
  - Over the whole run, no dam's riverbed gets less water than with 0.
  - In no hour, before the stop, during it or after it, does the stopped dam spill less than in that
    same hour without the shutdown. Spilling the same is fine, and other dams don't count. So a
    drawdown gets no credit for water that would have spilled there anyway.
- The date takes the cheapest allowed choice, and the shorter of two that tie. Its cost, rank, flag
  and workings are that choice's. Its **saving** is the cost with 0, less its cost.
- **Sold beforehand** is the extra water that the station took in the lead-in, and is shown only when
  there is one. With a drawdown, a part of the missed water may be below zero, though never "Lost over
  the spillway" or what's sold during the stop, and the parts still add up. Such a part is striped, and
  left of a line in the bar.
- With a lead-in, the headline and the workings say what to ask of the operator, and the table of
  dates has each drawdown and saving. The CSV of dates always ends with those two. On the timeline and
  the charts, the drawdown's hours are striped and the stopped hours are solid.

## A limit: a shutdown may show a gain

The stations sell by their lowest price, which isn't always the best that they could do. So a shutdown
may show a gain, with a drawdown or without, when it happens to move water into dearer hours, or spares
a spill lower down. Water that it leaves over counts as sold at the clerk's price, which may be dearer
too. The page ranks such a date by that gain, and doesn't take it out.

## The two warnings

Neither changes a cost or a rank. Each is marked in the headline, the proposed dates, the table of
dates and Search the year, and they can be told apart without color and by a screen reader.

- **A cost is final** if every choice of drawdown, allowed or not, ends alike with the run without the
  shutdown: with the same water in each pond, and the same water due to reach each pond in each coming
  hour. The cost and its drawdown then stay the same however much longer the water is followed.
  Otherwise it's an **estimate**, whatever leftover water sells at. The headline and Search the year
  each say how many of their dates are estimates, and that the costs and their order may change if the
  water is followed longer, or at 30 days that it can't be.
- A date is **flagged** exactly when, in some hour, some dam's riverbed gets less of its reserve than in
  that same hour without the shutdown. For each such dam, the headline says in how many hours the best
  date leaves it less, and how much less in those hours altogether. The workings say the same for the
  picked date.
- **A dam's shortfall** is its reserve less what its riverbed got, added up over a run's hours. So a
  date may be flagged though every shortfall shrinks. The rule for a drawdown goes by these totals too.
- The CSV of dates has "final" or "estimate", and the whole river's shortfall without the shutdown and
  with it.

## Its rules, and how they're checked

The proofs cover the way from any saved plan to its list of ranked dates. They have two limits:

- **They count only the hours that are followed.** While a date is an estimate, following the water
  longer may change its cost, its drawdown and its flag. A drawdown that seemed to save money may then
  lose some, or leave a riverbed with less water.
- **They don't say that the page always gets an answer.** That's only tested, up to the largest
  figures that can be entered for one dam. A chain of 38 such dams stops with an error.

**Proved:**

- **The river that's run is the one that was drawn.** It has each pond and tributary once, with its
  own figures, its own station, and each wire's end and travel time. The outage is at the chosen
  station, for the turbines, hours and lead-in that were entered. (`network.stet`, `plan.stet`)
- **All water is stored, traveling or gone downstream,** in whole cubic meters, at every hour. Once a
  run has begun, the only new water is what the tributaries bring. (`river.stet`, `run.stet`)
- **Water arrives where its wire leads, one travel time after it left.** What's already traveling as
  a run begins is that month's steady flow. (`travel.stet`, `run.stet`)
- **The riverbed comes first.** In every hour it gets its whole reserve, or else all that its pond
  has. Until then, no turbine gets any. (`pond.stet`, `run.stet`)
- **No station takes its pond below the lowest level,** at any dam, in either run, in a drawdown or in
  any other hour. A pond that ends an hour below it has let out no more than its riverbed's reserve.
  (`pond.stet`, `trial.stet`)
- No pond ends an hour above its capacity, and no station takes more than its working turbines can.
  Water is spilled only when both limits are reached. (`pond.stet`, `works.stet`, `run.stet`)
- At its lowest price or above, and in its own drawdown, a station takes all that it can of the water
  above the lowest level. At other times it takes only what the pond has no room for. (`pond.stet`,
  `run.stet`)
- A lowered capacity takes the starting storage and the lowest level down just far enough to fit.
  (`works.stet`)
- Each hour has its own month's flows, and the price for that time on a weekday or a weekend. A
  station earns its whole kWh at that price. (`calendar.stet`, `run.stet`)
- **Every date is priced from the starting storage that was entered,** by two runs that begin with
  the lead-in, and differ only in the outage and its drawdown. Its earnings, spill, leftover water and
  what the pond holds at the stop are those runs' own. Its cost is the earnings lost less the
  leftover's worth, as above. (`trial.stet`, `ranking.stet`)
- **Each date takes its cheapest allowed drawdown,** and the shorter of two that tie. The rules for
  the water and the riverbed hold in a drawdown as in any other hour. (`drawdown.stet`, `ranking.stet`)
- **A date costs no more with its drawdown than with none,** and its saving is the difference. No
  riverbed gets less water in total, though one may get less in some hours. (`ranking.stet`)
- **In every hour, the stopped dam spills at least as much as it would without the shutdown.** So the
  water that's lost over the spillway is never below zero. (`ranking.stet`)
- **When a date takes a drawdown, the pond holds less as the turbines stop** than it would with the
  same shutdown and no drawdown. (`ranking.stet`)
- **The water that the station went without is all sold beforehand, spilled, sold during the stop, sold
  later, still held or given to the riverbed.** Each part is the difference between the two runs at the
  stopped dam alone. Without a drawdown, none is below zero. (`trial.stet`)
- **No stopped hour's extra hides another's loss.** The station went without none just when there's no
  stopped hour in which it took less. (`ranking.stet`)
- **A cost is called final exactly when the river ends as it would without the shutdown,** whichever
  drawdown is tried. Each pond holds the same, and has the same water due in each coming hour.
  (`trial.stet`, `ranking.stet`)
- **A final cost and its drawdown stay the same, however much longer the water is followed.**
  (`ranking.stet`)
- **A date is flagged exactly when its shutdown leaves some riverbed with less of its reserve in some
  hour.** Each dam's count of drier hours, and the water that it lacks in them, are the two runs' own.
  Each shortfall is the reserve less what that riverbed got. (`trial.stet`, `ranking.stet`)
- The ranking has each proposed date just once, from the cheapest, and a tie goes to the earlier.
  (`ranking.stet`)
- No edit gives two places the same id, or leaves a wire with a missing end or between kinds that
  can't be joined. Only a pond feeds a station or a spillway, nothing feeds a tributary, and nothing
  leaves an outlet. Water parts only at a pond, between one station and one spillway. (`diagram.stet`)

**Checked as the page runs:**

- A plan that's opened, from a file or from the browser, is refused if it breaks those wiring rules,
  or has a loop, a figure out of range, a lowest level above the starting storage, a repeated date or
  a chosen station that isn't there.
- Each change is checked for a loop, a repeated date and a missing station before it's saved. Each
  network is checked to run downhill when it's made.

**Only tested:**

- That what's typed or dragged reaches the right part of the plan, and that a wire is refused as
  uphill just when it would close a loop.
- All that's shown or exported: the map, tables, charts, CSV, the search of the year, and the day and
  hour that the operator is told. These are compared with answers that were worked out by hand.
- That levels of 0 leave every answer as it was before there were levels. The earlier cases are all
  still tests, with the same answers.
- How the traveling water is divided among the ponds before a run's end. Its total is proved, and so
  is its division at the end, where it counts as leftover.
- That no entry is lost. Each field is tried against a press on the map, by mouse and by finger, and
  against another tab's changes. Each wiring list is gone through with the arrow keys.
- That a flow or a price is taken as it was typed, or refused inside the window. That's tried for each
  way to end an entry, in a laptop's window and a phone's, and each spelling is compared with what the
  riverbed's field makes of it.
- Undo, the download of an unread plan, and the fit on a phone and across A4. The tests use the print
  styles at A4's width, and don't split the page into sheets.

A claim could share a mistake with the code. So generated rivers of up to five dams are also compared
with a slow model that shares no code with either, in `plan.tests` and `reading.tests`: hour by hour,
on the map and in the charts, and on leftover water, drawdowns, flags, costs and ranking. They have
loose ends, forks, dams that spill with every turbine working, ponds with and without lowest levels,
travel times and lead-ins up to 72 hours, and runs that cross a month's end. A test checks that they
vary.

## The code

In site/src, rules/ has the plain types and functions, state/ has the vars, and views/ draws them.
The longer proofs are in rules/proofs/.

The page uses Stet's look, data_table and its grid, zoomable, undo, uploads, icons, dialog, toasts,
tabs, menus, tooltips, floating and shortcuts. It has its own field in place of the grid's `Editor`,
which doesn't finish at an arrow, and drops a refused entry as it's left. It leaves extra/panes,
because the map's shape sets the height of the panel beside it, and the panel goes below the map on a
narrow screen. The map and the charts are drawn by hand, since there's no part for either.
