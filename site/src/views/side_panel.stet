// The panel beside the map, where everything is entered.
import widgets/tabs
import ../state/editor { Panel }
import ./place_panel { PlacePanel }
import ./prices_panel { PricesPanel }
import ./shutdown_panel { ShutdownPanel }

pub view SidePanel() {
  <aside class="card" aria-label="Entries">
    <tabs.Tabs
      id="panels"
      aria-label="Entries"
      items={Panel.all}
      selected={editor.panel}
      on.select={editor.open_panel(value)}
    >
      view label(panel) { {panel.label} }
    </tabs.Tabs>
    <tabs.Panel id="panels" class="panel">
      match editor.panel {
        :shutdown => <ShutdownPanel/>
        :place => <PlacePanel/>
        :prices => <PricesPanel/>
      }
    </tabs.Panel>
  </aside>
}
