// Whether the river has got over a shutdown by the end of a trial.
import ./calendar { Start }
import ./network { Network }
import ./outage { Outage, no_outage }
import ./run { Conditions, Run }
import ./travel { arriving, share_in }
import ./trial { Study, Trial, is_fair, is_run_of, works_its_hour }

part proofs/settling

// The runs end with the same water in each pond, and the same due to reach it in each coming hour.
pub spec fn ends_alike(trial: Trial, network: Network) -> Bool {
  trial.normal.accounts.last()?.stored == trial.shut.accounts.last()?.stored
    and every pond in 0..network.dams.size, later: Size {
      arriving(trial.normal, network, trial.conditions, pond, trial.conditions.size + later)
        == arriving(trial.shut, network, trial.conditions, pond, trial.conditions.size + later)
    }
}

// Whether the two runs end alike, so that following them further would show no more difference.
// Water that's bound for downstream doesn't count, since it will pass no station.
pub fn has_settled(trial: Trial) -> Bool {
  trial.normal.accounts.last()?.stored == trial.shut.accounts.last()?.stored
    and trial.normal.still_due == trial.shut.still_due
}
