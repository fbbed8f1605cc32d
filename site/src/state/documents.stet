// Whole plans and results, going to and from files.
import browser
import json
import widgets/dialog
import widgets/toasts
import ../rules/plan as plans { Plan }
import ../rules/sheets
import ./editor
import ./results
import ./saved

pub action start_over(plan: Plan, question: Text) {
  skip if running

  detail = "It takes the place of the plan that’s open. To keep that one, save it to a file first."
  if not await dialog.confirm(question, detail: detail, accept: "Replace the plan") { return }
  saved.change(current => current = copy plan)
  editor.select(none)
  editor.open_panel(:shutdown)
}

pub action open_file(file: File) {
  queue if running

  if plans.read((await Files.read_text(file)) else "") is some(plan) {
    start_over(plan, "Open this file?")
  } else {
    toasts.show(
      "That file isn’t a plan that this page can read. Nothing was changed.",
      kind: :error,
    )
  }
}

pub fn save_plan() {
  Files.download(File([json.encode(saved.plan)], "river-plan.json"))
}

pub fn save_unread(text: Str) { Files.download(File([text], "unread-plan.json")) }

pub fn export_dates() {
  Files.download(File([sheets.dates_sheet(results.ranked)], "shutdown-dates.csv"))
}

pub fn export_hours() {
  if results.study is some(study) and results.chosen is some(chosen) {
    text = sheets.hours_sheet(saved.diagram, study, chosen.start, chosen.taken.drawdown)
    Files.download(File([text], "shutdown-{chosen.start.day}.csv"))
  }
}
