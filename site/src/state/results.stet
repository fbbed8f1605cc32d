// What the plan's dates cost, and which of them is being looked at.
import ../rules/calendar { Start }
import ../rules/ranking { Outcome, rank }
import ./saved

var picked: Start? = none

pub live study = saved.plan.study()
live starts = saved.plan.starts
pub live ranked: List<Outcome> = if @study is some(study) { rank(study, @starts) } else { [] }

// The cheapest date, until another is picked.
pub live chosen: Outcome? = @ranked.first_where(it => it.start == @picked) else @ranked.first()

// Whether the dates that are priced have a lead-in. If none is priced, there's none to show.
pub live has_lead_in = not @ranked.is_empty() and @study is some(study) and study.outage.lead_in > 0

pub fn pick(start: Start) { @picked = start }

// Adds a date and looks at it. Returns false if it was there already.
pub fn propose(start: Start) -> Bool {
  is_new = not @starts.has(start)
  saved.change(plan => if not plan.starts.has(start) { plan.starts.push(start) })
  pick(start)
  is_new
}

pub fn withdraw(start: Start) {
  saved.change(plan => plan.starts.retain(other => other != start))
}
