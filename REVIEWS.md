# Reviews

## 9 January 2027, at a79a6c9

One bug was found, and no wrong figure. Each case begins from the example, and its dates are in 2027
at 06:00.

**Tried,** on the built page in Chromium:

- 150 generated rivers of up to six dams, with five dates each, against a model written for this
  review. Every cost, rank, drawdown, saving and "final" matched, and so did the count of flags.
- Odd numbers, names and dates in the fields, and pastes with headings, blanks or the wrong shape.
- Undo, rewiring, two tabs, replacing the plan and getting it back, and files that were cut short,
  doubled or empty.
- Both CSVs, Search the year, and printing to an A4 PDF.
- The longest run with 30 dates, where a change takes about 2 s.

Touch, a killed browser and other browsers weren't tried.

### Bug: a refused flow or price is dropped without a word

- **Input:** press Gangri Chhu, press March's flow, and type `35.125`. Without pressing Enter, press
  the Shutdown tab.
- **Right answer:** the page says that the flow was refused, and why. README.md says that a refused
  entry shows its rule, and that once its field is left, the rule shows in the window's corner. The
  same steps in *Reserved for the riverbed* do show "Enter 0 to 20,000, to two places."
- **What it did:** it showed no message, during the typing or after it. March's flow stayed at 20.00,
  and the headline still gave 13 March, at Nu 10.09 million. The same steps with `35.12` keep the
  entry, and the answer becomes 11 December, with 13 March third at Nu 15.27 million. So a clerk can
  take the old answer for the new one.
- It's the same with a flow of `1,200` (a form that the other fields take), with a price of `9.125` or
  `120`, and when the press is on another place on the map. A flow also goes at *All places*. Enter,
  Tab or a press on another cell does give a message.

### For the owner to decide

Each of these follows the rules in README.md, and could still hurt someone who relies on the page.

1. **Should a date be flagged if a riverbed is drier for some hours, and makes it up later?** Set
   Dorji's reserve to 30. On 13 March its riverbed gets 11.5 m³/s in place of 30 for the nine hours
   from 19:00, which is 599,400 m³ less. It gets more the next day, so this is the one dry-season date
   with no flag. Drawdowns are allowed by the same totals.
2. **Should an estimate's warning cover its drawdown and its flag too?** It says only that the costs
   and their order may change.
   - Set Dorji's reserve to 10, the stop to 24 hours and the lead-in to 24. For 13 March the headline
     says to draw Gangri Pond down, and that "this saves Nu 721,071". Followed for 14 days, the date
     is final and has no drawdown. By the review's model, that drawdown loses Nu 815,720.
   - Set Pema's reserve to 12, and stop 1 turbine for 72 hours. 16 February has no flag when it's
     followed for 2 days, and has one at 7.
3. **Should a shutdown be said to gain?** Stop Pema Station for 12 hours, with a lead-in of 24. Four
   of the five dates gain, all as final, and the headline says "gains Nu 1.01 million". README.md
   explains this, but neither the page nor its Help does.
4. **Should water below the lowest level be priced as if it could be sold?** Set Gangri's reserve to
   35 and its level to 600,000, and follow the water for 0 days. With the shutdown on 16 February, the
   pond ends at 422,400 m³, all below its level. The page says that this "can yet be sold", and counts
   it in the leftover's worth.
5. **May the riverbed take a pond below its level?** README.md already asks this. With Gangri's
   reserve at 35 and its level at 1,200,000, the run for 16 February without the shutdown empties the
   pond in its third day.

The overflow that README.md names was seen too, with 38 dams at the largest figures. The page says
"Something went wrong", and Undo mends it. No real river comes near that.
