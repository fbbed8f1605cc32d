// The page's name, and what can be done with a whole plan.
import icons { Icon }
import uploads
import widgets/menus { Menu, MenuItem }
import ../rules/example
import ../state/documents
import ../state/results
import ./help { Help }

pub view TopBar() {
  var shows_help = false
  live has_no_results = results.chosen is none

  <header class="top-bar">
    <h1><Icon name={icons.waves}/>"River Cascade " <span>"Revenue Planner"</span></h1>
    <Menu class="ghost" aria-label="New">
      view label() {
        <Icon name={icons.file_plus}/><span class="wide-only">"New"</span>
      }
      <MenuItem on.click={documents.start_over(example.blank(), "Start an empty river?")}>
        "An empty river"
      </MenuItem>
      <MenuItem on.click={documents.start_over(example.three_dams(), "Load the example?")}>
        "The example"
      </MenuItem>
    </Menu>
    <uploads.FileButton
      class="ghost"
      aria-label="Open"
      accept=".json"
      multiple={false}
      on.files={for file in value { documents.open_file(file) }}
    >
      <Icon name={icons.folder_open}/><span class="wide-only">"Open"</span>
    </uploads.FileButton>
    <Menu class="ghost" aria-label="Save">
      view label() {
        <Icon name={icons.download}/><span class="wide-only">"Save"</span>
      }
      <MenuItem on.click={documents.save_plan()}>"The plan, to open later"</MenuItem>
      <MenuItem disabled={@has_no_results} on.click={documents.export_dates()}>
        "The ranked dates, as CSV"
      </MenuItem>
      <MenuItem disabled={@has_no_results} on.click={documents.export_hours()}>
        "This date hour by hour, as CSV"
      </MenuItem>
    </Menu>
    <button class="ghost" aria-label="Help" on.click={@shows_help = true}>
      <Icon name={icons.circle_help}/><span class="wide-only">"Help"</span>
    </button>
  </header>
  if @shows_help { <Help on.close={@shows_help = false}/> }
}
