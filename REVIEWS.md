# Reviews

## 9 January 2027, at a79a6c9

One bug was found, and no wrong figure. Each case begins from the example, and its dates are in 2027
at 06:00.

**Tried,** on the built page in Chromium:

- 150 generated rivers of up to six dams, with five dates each, against a model written for this
  review. Every cost, rank, drawdown, saving and "final" matched, and so did the count of flags.
- Odd numbers, names and dates in the fields, and pastes with headings, blanks or the wrong shape.
- Undo, rewiring, two tabs, replacing the plan and getting it back, and files that were cut short,
  doubled or empty.
- Both CSVs, Search the year, and printing to an A4 PDF.
- The longest run with 30 dates, where a change takes about 2 s.

Touch, a killed browser and other browsers weren't tried.

### Bug: a refused flow or price is dropped without a word

- **Input:** press Gangri Chhu, press March's flow, and type `35.125`. Without pressing Enter, press
  the Shutdown tab.
- **Right answer:** the page says that the flow was refused, and why. README.md says that a refused
  entry shows its rule, and that once its field is left, the rule shows in the window's corner. The
  same steps in *Reserved for the riverbed* do show "Enter 0 to 20,000, to two places."
- **What it did:** it showed no message, during the typing or after it. March's flow stayed at 20.00,
  and the headline still gave 13 March, at Nu 10.09 million. The same steps with `35.12` keep the
  entry, and the answer becomes 11 December, with 13 March third at Nu 15.27 million. So a clerk can
  take the old answer for the new one.
- It's the same with a flow of `1,200` (a form that the other fields take), with a price of `9.125` or
  `120`, and when the press is on another place on the map. A flow also goes at *All places*. Enter,
  Tab or a press on another cell does give a message.

### For the owner to decide

Each of these follows the rules in README.md, and could still hurt someone who relies on the page.

1. **Should a date be flagged if a riverbed is drier for some hours, and makes it up later?** Set
   Dorji's reserve to 30. On 13 March its riverbed gets 11.5 m³/s in place of 30 for the nine hours
   from 19:00, which is 599,400 m³ less. It gets more the next day, so this is the one dry-season date
   with no flag. Drawdowns are allowed by the same totals.
2. **Should an estimate's warning cover its drawdown and its flag too?** It says only that the costs
   and their order may change.
   - Set Dorji's reserve to 10, the stop to 24 hours and the lead-in to 24. For 13 March the headline
     says to draw Gangri Pond down, and that "this saves Nu 721,071". Followed for 14 days, the date
     is final and has no drawdown. By the review's model, that drawdown loses Nu 815,720.
   - Set Pema's reserve to 12, and stop 1 turbine for 72 hours. 16 February has no flag when it's
     followed for 2 days, and has one at 7.
3. **Should a shutdown be said to gain?** Stop Pema Station for 12 hours, with a lead-in of 24. Four
   of the five dates gain, all as final, and the headline says "gains Nu 1.01 million". README.md
   explains this, but neither the page nor its Help does.
4. **Should water below the lowest level be priced as if it could be sold?** Set Gangri's reserve to
   35 and its level to 600,000, and follow the water for 0 days. With the shutdown on 16 February, the
   pond ends at 422,400 m³, all below its level. The page says that this "can yet be sold", and counts
   it in the leftover's worth.
5. **May the riverbed take a pond below its level?** README.md already asks this. With Gangri's
   reserve at 35 and its level at 1,200,000, the run for 16 February without the shutdown empties the
   pond in its third day.

The overflow that README.md names was seen too, with 38 dams at the largest figures. The page says
"Something went wrong", and Undo mends it. No real river comes near that.

## 9 January 2027, a second review, at 466fc5b

Two more bugs were found, both in what the page tells the clerk, and no wrong cost. The code is the
same as in the review above, so its bug still stands. Each case begins from the example, and its dates
are in 2027 at 06:00.

**Tried,** on the built page in Chromium, where the first review didn't look:

- Shutdowns of only some turbines, with the page's sentences read against the hourly CSV.
- Laptop and phone windows, emulated touch, and dragging on a zoomed map.
- Six time zones and languages, lakh commas, Dzongkha digits, and dates that don't exist.
- Storage that's full or blocked, which the page reports. A killed browser lost a change that was 1 s
  old, as README.md allows, and kept one that was 10 s old.
- Sorting 36 dates by each column, typing while the map plays, and opening one file twice.
- 1,760 random presses, entries, drags and Undos. None gave an error, and after every twentieth the
  headline and the table of dates matched those of a fresh page with the same plan.
- Twelve dams on the longest run, where a change takes about 3 s, and Search the year 17 s.

Other browsers, a real phone and a screen reader weren't tried.

### Bug 1: "No water had to wait" is said of a shutdown whose whole cost is water that waited

- **Input:** stop 2 of 4 turbines for 168 hours, pick 17 April, and read *Spilled or held*.
- **Right answer:** the page says that water was held and sold later, and that none was spilled.
  SPEC.md has it tell "water lost over spillways from water merely held for later". By the page's own
  hourly CSV, Gangri Station takes less in 45 hours, 7,776,000 m³ in all, and its working turbines
  sell that water in cheaper hours of the stop. In the hour from 17:00 on 17 April it takes 172,800 m³
  in place of 345,600. After the hour from 21:00, its pond holds 864,000 m³ more.
- **What it did:** it said "No water had to wait, since Gangri Station would have taken no more
  without the shutdown", and showed no parts. The same date costs Nu 22,479,588.00, as final, with no
  extra spill or leftover. So the workings deny the only reason for the cost.
- It's the same with 1 turbine for 72 hours, at Nu 3,280,492.80. Where the parts do show, they leave
  out such water too. With 1 turbine for 36 hours, "Held, and sold later" is 86,400 m³ on 17 April,
  though the pond holds up to 432,000 m³ more.

### Bug 2: on a laptop, a refused paste of flows or prices shows no message in the window

- **Input:** in a window of 1366 × 650, press Gangri Chhu and then January's flow. Paste these as a
  column: 22, 19, 35.125, 28, 42, 88, 165, 185, 130, 66, 36, 26.
- **Right answer:** the clerk sees that the paste was refused, and why. README.md says that a refused
  entry shows its rule.
- **What it did:** nothing in the window changed. "Nothing was changed…" was written 94 pixels below
  the window's edge, the page didn't scroll to it, and it was gone after a press on the Shutdown tab.
  The headline still gave 13 March, at Nu 10.09 million. With 35.12 the paste is taken, and the answer
  is 11 December, at Nu 12.53 million.
- It's the same for prices, and at 1536 × 730, 1024 × 700 and 390 × 800. At 1920 × 950 the message is
  in view. A price that's typed and refused at Enter gets a red outline, but its message is out of view
  too. That message, "This isn't in the right format", doesn't say that two places are the limit.

### For the owner to decide

1. **Should the down arrow finish a flow or a price, as it does in a spreadsheet?** Press March's flow
   at Gangri Chhu, type `35`, press the down arrow, type `40` and press Enter. March becomes 3,540 m³/s
   and April stays at 28, with no message, and the best date changes. Prices of `3` and `4` become
   Nu 34 in the same way.
2. **Should the headline say that a wire is loose?** Set Gangri Spillway's *Flows to* to "Not wired".
   13 March goes from Nu 10.09 million to Nu 23.91 million. As README.md says, the map marks the loose
   end, and so does that place's panel. The headline and the CSVs don't.
3. **Should the star wait until Search the year has finished?** "Working…" goes once the first month
   is in, and the star then marks the cheapest so far. With twelve dams on the longest run, it stayed
   on a date at Nu 902.50 million for over 10 s, and ended on one at Nu 711.00 million. Only the missing
   rows show that the search isn't done.
