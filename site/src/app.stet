// A planner that prices a turbine outage across a whole river.
import icons { Icon }
import widgets/toasts
import widgets/tooltips
import ./state/results
import ./state/saved
import ./views/ranking_table { RankingTable }
import ./views/side_panel { SidePanel }
import ./views/map_tools { MapTools }
import ./views/verdict { Verdict }
import ./views/map { RiverMap }
import ./views/timeline { Timeline }
import ./views/words

view Page() {
  <div class="planner">
    <header class="top-bar">
      <h1><Icon name={icons.waves}/>"River Cascade " <span>"Revenue Planner"</span></h1>
    </header>
    <main>
      if saved.is_unreadable {
        <p class="alert warning" role="alert">
          "The plan that this browser had saved couldn’t be read, so here is the example."
        </p>
      }
      <Verdict/>
      <div class="workspace">
        <section class="card river" aria-label="The river">
          <MapTools/><RiverMap/><Timeline/>
        </section>
        <SidePanel/>
      </div>
      if results.study is some(study) and not results.ranked.is_empty() {
        <section class="card" aria-labelledby="ranking-title">
          <hgroup>
            <h2 id="ranking-title">"The dates compared"</h2>
            <p>
              "Each starts with the same {words.water(study.network.starting_storage().sum())} in the ponds, and is followed for {study.hours.with_noun("hour", "hours")}, without the shutdown and with it. Its cost is the earnings lost, less what the extra leftover water is worth. Money is in ngultrum."
            </p>
          </hgroup>
          <RankingTable/>
        </section>
      }
    </main>
    <toasts.ToastList/>
    <tooltips.Tooltips/>
  </div>
}
