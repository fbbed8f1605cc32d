# River Cascade Revenue Planner

This web page tells the accounts office of a Bhutanese hydropower company what a maintenance shutdown
will cost, and which of the proposed dates is cheapest. A clerk draws the river and enters its flows
and prices. The page then follows the water downstream hour by hour, with the shutdown and without it.
It tells water that's lost over a spillway from water that's only held for later.

The page has no server, and keeps your plan in the browser. Money is in ngultrum (Nu), each of which
is 100 chhertum.

## Start it, and price a shutdown

The page is written in Stet. Run this in the project's folder, and open http://127.0.0.1:8080.

    stet run --watch

A first visit shows a made-up river with three dams and five proposed dates. If you've been there
before, choose **New**, **The example** and **Replace the plan** to get it back.

1. Read the headline at the top. "Estimate" means that the cost may change if the water is followed
   for longer.

       Stopping 4 turbines at Gangri Station for 36 hours
       costs Nu 10.09 million [estimate] if it starts on Sat 13 Mar 2027, 06:00
       That beats the next date by Nu 2.45 million.

2. On the **Shutdown** tab, type 48 in **Lead-in**, and press Enter. The *lead-in* is how many hours
   before the turbines stop the page begins to follow the water. It gives the station time for a
   *drawdown*, which is running its pond low beforehand, so that less water spills during the stop.

3. Read the headline again. The same date is now cheaper, and the page says what to ask of the operator.

       costs Nu 6.96 million [estimate] if it starts on Sat 13 Mar 2027, 06:00
       That beats the next date by Nu 2.78 million.
       Draw Gangri Pond down from 03:00 on Saturday 13 March 2027. It holds 76,800 m³ when the
       turbines stop, and this saves Nu 1.48 million.

To price a shutdown on your own river, choose **New** and **An empty river**, and then take these steps.

1. **Draw the river.** Add its places with the buttons above the map. A *tributary* brings water in, a
   *pond* stores it, and an *outlet* is where it leaves the map. A pond lets water out through a
   *station*, which has the turbines, and through a *spillway*, which takes the rest. Together those
   three make a *dam*. Drag from a place's dot to the next place to join them with a *wire*.
2. **Press each place,** and enter its flows, storage, turbines or travel time in the panel.
3. **Enter the prices** for each hour of a weekday and of a weekend. You can paste prices and flows
   from a spreadsheet.
4. **Describe the shutdown, and propose some dates.** **Search the year** prices 84 more, a week from
   each of the next twelve months. You can close it while it works.
5. **Pick a date** to play it on the map, and to see its *workings*, which are the tables and charts
   below the map.
6. **Save or print.** **Save** gives the plan as a file, and the results as CSV. On upright A4, the
   paper has every row and column, the warnings and the shutdown's figures, and no buttons or empty
   fields.

## The rules

SPEC.md is the owner's brief. The rules here fill in what it leaves open.

### Wiring

- Only a pond feeds a station or a spillway, and it has at most one of each. Nothing feeds a tributary,
  nothing leaves an outlet, and no wire may lead water back to where it came from.
- A pond may hold 0 m³, which suits a station with no storage.
- A *reach* is the stretch of river that a wire stands for. Water takes the wire's travel time to go
  down it.
- Water that isn't wired anywhere counts as gone downstream, and the map marks the loose end.
- A place's panel can wire it too. There, a station or a spillway has to be unwired from one pond before
  another pond can choose it.
- A spillway that's added while a station is selected is wired to that station's pond, if the pond has
  none. So is a station that's added while a spillway is selected.

### Each hour, at each pond

1. The riverbed below the dam gets its *reserve*, which is the flow that it's owed, or else all that the
   pond has. A dam's *shortfall* is the reserve that its riverbed didn't get, added up over the hours.
2. The working turbines take all that they can of the water above the pond's *lowest level*, counting
   that hour's arrivals. While the price is below the station's lowest selling price, they take only
   what the pond has no room for.
3. The pond keeps what fits, and the rest is spilled.

So only the riverbed can take a pond below its lowest level, and the station then waits until the pond
is above it again. The water below the level still counts as stored.

A station makes the same energy from each cubic meter, however full its pond is. Each hour's energy is
rounded down to whole kWh, and its earnings are then exact to the chhertum.

### What a date costs

- A *run* is the river followed hour by hour. Each date has one run without the shutdown and one with
  it. They begin with the lead-in, whose hours count like any others, and they end the chosen number of
  days after the turbines are back.
- Every run begins with each pond at its starting storage. Each reach begins with the steady flow of the
  run's first month, as if every turbine had been working and every pond had passed on all that it got.
- A dam's *leftover* is the water that's in its pond at the end of a run, or on the way there. Any extra
  that the shutdown leaves is worth what it would earn at that station and at each one below, at a price
  that you set. Each dam's is valued in whole kWh, rounded toward zero. At a station whose turbines have
  a limit of 0, it goes by the spillway and earns nothing.
- A date's *cost* is the earnings lost, less the worth of the extra leftover. If you set the leftover's
  price to Nu 0, the dates are ranked by earnings alone.
- The cheapest date is first. Of two that cost the same, the earlier is first.
- "Extra spill" is added up over all the dams, so water that spills twice counts twice.

### Drawing the pond down

- A drawdown fills the lead-in's last hours. In them, the chosen station ignores its lowest selling
  price. The run without the shutdown never has one.
- A date's *choices* of drawdown are 0 hours, 3, 6 and so on, up to the lead-in. The choice of 0 is
  always allowed. Another is allowed if all three of these hold:
  - Over the whole run, it spills less at the stopped dam than every shorter choice, allowed or not.
  - Over the whole run, no dam's riverbed gets less water than with 0.
  - In no hour, before the stop, during it or after it, does the stopped dam spill less than in that
    same hour without the shutdown. So a drawdown gets no credit for water that would have spilled there
    anyway. Other dams don't count.
- The date takes the cheapest allowed choice, or the shorter of two that tie. Its cost, rank and
  workings are that choice's, and so is any warning of a drier riverbed. Its *saving* is the cost with
  0, less its cost.
- With a lead-in, the headline and the workings say what to ask of the operator, and the table of dates
  has each drawdown and saving. On the timeline and the charts, the drawdown's hours are striped and
  the stopped hours are solid.

### Spilled or held

What the station *went without* is how much less it took, added up over just those stopped hours in
which it took less. If that's nothing, the page says "No water had to wait". Otherwise it divides that
water into these parts, each of which is the difference between the two runs at the stopped dam alone.

| Part | What it is | When it shows |
|-|-|-|
| Sold beforehand | The station took it in the lead-in. | It shows if there's a lead-in. |
| Lost over the spillway | The pond had no room for it. | It always shows. |
| Held, and sold during the stop | The working turbines took it in the other stopped hours. | It shows unless it's 0. |
| Held, and sold later | The turbines took it once they were back. | It always shows. |
| Still held at the end | It's in the pond as the run ends. | It always shows. |
| Given to the riverbed | The pond would otherwise have run dry. | It shows unless it's 0. |

A drawdown can take what's sold later, or what's still held, below zero. Such a part is named "Sold
later" or "Held at the end", and is striped and to the left of a line in the bar.

### The two warnings

A warning changes no cost or rank. Each is marked in the headline, the proposed dates, the table of
dates and Search the year, and they can be told apart without color and by a screen reader.

- A cost is *final* if every choice of drawdown, allowed or not, ends like the run without the shutdown.
  Each pond must hold the same, and have the same water due to reach it in each coming hour. Otherwise
  the cost is an *estimate*, whatever the leftover sells at. The headline and Search the year each say
  how many of their dates are estimates, and whether the water can be followed any longer.
- A date is *flagged* for a drier riverbed if, in some hour, some dam's riverbed gets less of its
  reserve than in that same hour without the shutdown. So a date may be flagged though every shortfall
  shrinks. For each such dam, the page says in how many hours it gets less, and how much less in all.
  The headline says that of the best date, and the workings say it of the picked one.

The CSV of dates always ends with "final" or "estimate", the whole river's shortfall without the
shutdown and with it, the drawdown and the saving.

### Entering figures

- An entry that's refused shows its rule inside the window, and changes nothing. If you then leave the
  field, its old value comes back, and the rule shows for a moment in the window's corner.
- A number may be written as 1,200. If your browser's language has a decimal comma, a comma is the
  point instead, as in 3,5. That holds in the fields and in the cells for flows and prices, whether you
  type or paste.
- A pond's lowest level can't be above its starting storage, and the message that refuses either one
  gives the other. A lowered capacity takes both down to fit, as one step to undo, and the page says
  which it lowered. A new pond's lowest level is 0.
- In a cell, the up and down arrows finish an entry as Enter does, and move one cell that way if there
  is one. Page Up and Page Down finish it too. So do left and right, if you began by typing over the
  cell. If you opened it by Enter, F2 or a double press, they move the caret.
- A cell's entry that's refused at Enter, Tab or an arrow stays open, with its rule beside it, and it
  waits while you're in another window. If you leave the cell in any way but Escape, the corner names
  the month or the hour, and gives the rule.
- A paste with a bad cell changes nothing, and the corner names the first such cell. The corner also
  tells you if a paste doesn't fit, or lies over a column that can't be changed.

### Keeping the plan

- The browser's tabs share one plan. If a tab has missed another's change, the next thing that you do
  in it only brings it up to date, and it asks you to try again.
- If a saved plan has no lead-in, or no lowest levels, they're read as 0.
- A saved plan that can't be read is set aside at the next change. For as long as the browser holds it,
  the page offers its exact text as a file.

## Limits

**What you can plan**

- One station is shut at a time, and prices have no seasons.
- A date is from 2000 to 2199. A stop lasts up to 2,160 hours, a lead-in up to 72, and the water is
  followed for up to 30 days more. Each other field gives its own limits when it refuses an entry.
- A chain of 38 dams that all have the largest figures stops with an error.

**What an answer leaves out**

- Only the hours that are followed count. While a date is an estimate, following the water longer may
  change its cost, its drawdown and its flag. A drawdown that seemed to save money may then lose some,
  or leave a riverbed with less water.
- A shutdown may show a gain, because selling by a lowest price isn't always the best that a station
  could do. The shutdown may move water into dearer hours, spare a spill lower down, or leave water over
  that's counted at a dearer price. The page ranks such a date by that gain.
- Leftover water below a pond's lowest level is priced like the rest, though no station can take it.
- Only a drawdown looks ahead. Apart from what's below the lowest level, no water is kept for a later
  hour's riverbed.

**What the page doesn't tell you**

- A loose wire changes the cost, and neither the headline nor the CSVs say so.
- Search the year stars the cheapest date so far, until it has finished.
- The CSV of dates has total shortfalls, and no flag.

**In the browser**

- The notice of an unread plan can't be dismissed.
- A browser that's killed can lose its last minute of changes, and Undo doesn't outlast a reload.
- Stet's pages are experimental, and this one has been tried only in Chromium.

## What is proved, and what is only tested

`stet prove` proves the claims in the code for every input. They cover the way from any saved plan to
its list of ranked dates. They say that an answer keeps the rules, and not that the page always gets
one. The files that are named here are in site/src/rules.

**These are proved.**

- The river that's run is the one that was drawn, with each figure, wire and travel time, and the
  shutdown is the one that was entered. (`network.stet`, `plan.stet`, `outage.stet`)
- All water is stored, traveling or gone downstream, in whole cubic meters, at every hour. Once a run has
  begun, the only new water is what the tributaries bring. (`river.stet`, `run.stet`)
- Every reach begins with its steady flow, and water arrives where its wire leads, one travel time after
  it left. (`travel.stet`, `run.stet`)
- Every pond keeps the rules under *Each hour, at each pond*, in both runs and in a drawdown. So the
  riverbed comes first, no station takes its pond below the lowest level, and water is spilled only when
  the pond and the turbines are both at their limits. (`pond.stet`, `run.stet`, `trial.stet`)
- Each hour has its own month's flows, and the price for that time on a weekday or a weekend.
  (`calendar.stet`, `run.stet`)
- A date's two runs begin from the starting storage that was entered, and differ only in the shutdown
  and its drawdown. Its cost, earnings, spill, leftover and shortfalls, and what the pond holds at the
  stop, are those runs' own. (`trial.stet`, `totals.stet`, `leftover.stet`, `choice.stet`)
- Each date takes the choice that *Drawing the pond down* gives it, with that saving. (`drawdown.stet`,
  `ranking.stet`)
- A drawdown never makes a date cost more, or leaves a riverbed with less water in total, and it always
  leaves the pond lower as the turbines stop. In no hour does the stopped dam spill less than it would
  without the shutdown. (`guarantees.stet`)
- The parts under *Spilled or held* are what they say, and add up to what the station went without. No
  stopped hour's extra hides another's loss. Only the two parts that are named there can be below zero,
  and only with a drawdown. (`fate.stet`, `guarantees.stet`)
- A cost is final, and a date is flagged, exactly when *The two warnings* says, and each dam's drier
  hours and water are the runs' own. A final cost and its drawdown stay the same however much longer the
  water is followed. (`dryness.stet`, `choice.stet`, `ranking.stet`, `guarantees.stet`)
- The ranking has each proposed date just once, in the right order. (`ranking.stet`)
- No edit gives two places the same id, leaves a wire with a missing end, or joins places in a way that
  *Wiring* rules out. Loops are the exception, and are checked as the page runs. (`diagram.stet`)
- A lowered capacity takes the starting storage and the lowest level down no further than it has to.
  (`works.stet`)

**These are checked as the page runs.**

- A plan that's opened, from a file or from the browser, is refused if it breaks a wiring rule. It's
  also refused if it has a figure out of range, a lowest level above the starting storage, a repeated
  date or a chosen station that isn't there.
- Each change is checked for a loop, a repeated date and a missing station before it's saved. The river
  is checked to run downhill before it's followed.

**These are only tested,** by `stet test`.

- The page gets an answer, up to the largest figures that can be entered for one dam.
- What's typed or dragged reaches the right part of the plan, and a wire is refused as uphill just when
  it would close a loop.
- All that's shown or exported is right, including the map, the tables, the charts, the CSVs, Search the
  year, and the hour that the operator is told. The tests compare these with answers that were worked
  out by hand, and they run the example at the top of this file.
- The traveling water is rightly divided among the ponds before a run's end. Its total is proved, and so
  is its division at the end.
- No entry is lost. Each field is tried against a press on the map, by mouse and by finger, and against
  another tab's changes. Each wiring list is gone through with the arrow keys.
- A flow or a price is taken as it was typed, or refused inside the window. That's tried for each way to
  end an entry, on a laptop's screen and a phone's.
- Undo works, an unread plan can be downloaded, and the page fits a phone and A4's width. The tests
  don't split the page into sheets.

A claim could share a mistake with the code. So the tests also generate rivers of up to five dams, and
compare their hours, drawdowns, flags, costs and ranking with a slow model in `model.tests`. Another
test checks that those rivers vary.

## The code

`stet release` writes the finished site to site/dist. The source is in site/src.

- **rules/** has the plain types and functions, and rules/proofs/ has the longer proofs. To follow a
  price, read `plan`, `network`, `run`, `trial`, `choice`, `drawdown` and `ranking`, in that order. The
  spec functions and the slow model look like copies of the code. That's on purpose, since one slip
  would change both if they were merged.
- **state/** has the vars, and **views/** draws them. A view's styles are in the .css file beside it,
  and site/style.css has the colors and the page's frame.
- **The tests** are in the .tests files. The plans that they begin from are in `rules/fixtures.tests`,
  and their helpers for the page are in `helpers.tests`.

The page uses Stet's look, data_table and its grid, zoomable, undo, uploads, icons, dialog, toasts,
tabs, menus, tooltips, floating and shortcuts. It has its own field in place of the grid's `Editor`,
which doesn't finish at an arrow, and drops a refused entry as it's left. It leaves extra/panes,
because the map's shape sets the height of the panel beside it, and the panel goes below the map on a
narrow screen. The map and the charts are drawn by hand, since there's no part for either.
