// A run's figures hour by hour, for a chart.
import ./run { DamHour, Run }

// Earnings are in chhertum, and water in cubic meters.
pub type Measure = earned | stored | spilled

// With no `dam`, it's the whole river's.
pub fn series(run: Run, measure: Measure, dam: Size?) -> List<Int> {
  run.hours.map(dams => if dam is some(at) {
    figure(dams[at], measure)
  } else {
    dams.sum(it => figure(it, measure))
  })
}

fn figure(hour: DamHour, measure: Measure) -> Int {
  match measure {
    :earned => hour.earnings.units
    :stored => hour.share.stored
    :spilled => hour.share.spilled
  }
}
