# River Cascade Revenue Planner

A web page that prices a turbine outage across a whole river, for the accounts office of a Bhutanese
hydropower company. It follows the water downstream hour by hour, with and without the shutdown,
tells water that's spilled from water that's only held for later, and ranks the proposed dates.

It has no server, and keeps the plan in the browser. It's written in Stet, whose pages are
experimental, and it has been tried only in Chromium.

    stet run --watch    # serves it at http://127.0.0.1:8080
    stet prove          # proves its claims
    stet test           # runs its tests, most of the page's in Chromium
    stet release        # writes the site to site/dist

## Using it

A first visit shows a made-up river with three dams. **New** gives an empty one.

1. **Draw the river.** Add tributaries, ponds, stations, spillways and outlets, and drag from a
   place's dot to wire it. Press a place to enter its flows, storage, turbines or travel time.
2. **Enter the prices,** by the hour, for weekdays and weekends. Prices and flows can be pasted from
   a spreadsheet.
3. **Describe the shutdown, and propose dates.** *Search the year* prices 84 more.
4. **Read the answer.** Pick a date to play it on the map, and to see its workings below. **Save**
   gives the plan as a file, and the results as CSV.

## How a date is priced

The brief leaves these open, so they were decided here.

- Each date is run twice from the hour that the turbines stop, until some days after they're back.
  The ponds begin at their starting storage, and the reaches with that month's steady flow.
- Each hour a pond supplies its riverbed and then its turbines, keeps what fits, and spills the
  rest. Below a station's lowest selling price, it runs only to avoid spilling. Nothing looks ahead:
  a pond isn't drawn down before a shutdown, or kept back for a later hour's riverbed.
- A date's cost is the earnings lost, less the worth of the extra leftover water. That's an estimate:
  what the water would earn at every station ahead of it, at a price that the clerk sets. At Nu 0,
  dates are ranked by earnings alone. Of two that cost the same, the earlier is first.
- A station's yield doesn't vary with its pond's level. Its energy is rounded down to whole kWh each
  hour, and its earnings are then exact to the chhertum.
- A station draws on one pond, which may hold 0 m³. Water that isn't wired anywhere counts as gone
  downstream, and the map marks the loose end.

## Its rules, and how they're checked

**Proved,** for any network, prices and shutdown, in every run that finishes:

- All water is stored, traveling or gone downstream, in whole cubic meters, at every hour. Once a
  run has begun, the only new water is what the tributaries bring. (`river.stet`, `run.stet`)
- In every hour, each riverbed gets its whole reserve, or else all that its pond has. Until then, no
  turbine gets any. (`pond.stet`, `run.stet`)
- No pond ends an hour above its capacity, and no station takes more than its limit. Water is spilled
  only when both are reached. Working out that limit from the stopped turbines is only tested.
- Whatever the date, both runs start from the network's starting storage, and last the same number
  of hours. (`trial.stet`)
- The ranking has each proposed date just once, and none comes before a cheaper one. The costs
  themselves are only tested. (`ranking.stet`)

**Only tested:**

- Turning the diagram into a network, where water goes and when it arrives, and what it earns. These
  are compared with a slow model on generated rivers, in `plan.tests`.
- That the water which the stopped turbines missed is all spilled, held or given to the riverbed, on
  the same rivers.
- The amount and worth of leftover water, and the figures, tables, drawings and CSV, against answers
  that were worked out by hand.
- That no wiring makes a loop, and that a damaged file is refused. A network is also checked to run
  downhill each time that one is made.
- Dragging, undo, two tabs at once, and the fit on a phone.

## The code

In site/src, rules/ has the plain types and functions, state/ has the vars, and views/ draws them.

The page uses Stet's look, data_table and its grid, zoomable, undo, uploads, icons, dialog, toasts,
tabs, menus, tooltips and shortcuts. It leaves extra/panes, because the map's shape sets the height
of the panel beside it, and the panel goes below the map on a narrow screen. The map and the charts
are drawn by hand, since there's no part for either.
