// A planner that prices a turbine outage across a whole river.
import widgets/dialog
import widgets/toasts
import widgets/tooltips
import ./state/commands
import ./state/results
import ./views/report { Report }
import ./views/side_panel { SidePanel }
import ./views/map_tools { MapTools }
import ./views/top_bar { TopBar }
import ./views/unread { UnreadPlans }
import ./views/verdict { Verdict }
import ./views/map { RiverMap }
import ./views/timeline { Timeline }

view Page() {
  <div class="planner" on.keydown={commands.press(event)}>
    <TopBar/>
    <main>
      <UnreadPlans/>
      <Verdict/>
      <div class="workspace">
        <section class="card river" aria-label="The river">
          <MapTools/><RiverMap/><Timeline/>
        </section>
        <SidePanel/>
      </div>
      if results.study is some(study) and results.chosen is some(chosen) {
        <Report study={study} chosen={chosen}/>
      }
    </main>
    <dialog.ConfirmDialog/>
    <toasts.ToastList/>
    <tooltips.Tooltips/>
  </div>
}
