// The workings behind the verdict: all the dates side by side, and then the chosen one in full.
import ../rules/ranking { Outcome }
import ../rules/trial { Study }
import ../state/results
import ../state/saved
import ./account_table { AccountTable }
import ./charts { Charts }
import ./dam_table { DamTable }
import ./drawdown { Drawdown }
import ./fate { FateBar }
import ./ranking_table { RankingTable }
import ./warnings { DrierRiverbeds }
import ./words

pub view Report(study: Study, chosen: Outcome) {
  <section class="card">
    <hgroup>
      <h2>"The dates compared"</h2>
      <p>
        "Each starts "
        if results.has_lead_in {
          "{study.outage.lead_in.with_noun("hour", "hours")} before the turbines stop, "
        }
        "with the same {words.water(study.network.starting_storage().sum())} in the ponds, "
        "and is followed for {study.hours.with_noun("hour", "hours")}, without the shutdown and with it. "
        "Its cost is the earnings lost, less what the extra leftover water is worth. Money is in ngultrum. "
        "Extra spill is added up over all the dams, so water that spills twice counts twice."
        if results.has_lead_in {
          " A date’s saving is how much more it would cost with no drawdown."
        }
      </p>
    </hgroup>
    <RankingTable/>
  </section>
  <section class="card">
    <h2>"Spilled or held, from {words.start(chosen.start)}"</h2>
    <Drawdown outcome={chosen}/>
    <FateBar
      fate={chosen.taken.fate}
      station={study.stopped_dam().name(saved.diagram)}
      has_lead_in={results.has_lead_in}
    />
    <hgroup>
      <h3>"Down the whole river"</h3>
      <p>
        "A dam’s leftover water is what’s in its pond at the end, or on the way there. "
        "Any extra is worth what it would earn at that station and at each one below. "
        "Water that spills at two dams counts at both. "
        "A dam’s shortfall is what its riverbed was owed and didn’t get."
      </p>
    </hgroup>
    <DrierRiverbeds choice={chosen.taken}/>
    <DamTable choice={chosen.taken}/>
  </section>
  <div class="pair">
    <section class="card"><Charts/></section>
    <section class="card">
      <hgroup>
        <h2>"The water account"</h2>
        <p>
          "Every cubic meter is stored, traveling or gone downstream, without the shutdown and with it."
        </p>
      </hgroup>
      <AccountTable/>
    </section>
  </div>
}
