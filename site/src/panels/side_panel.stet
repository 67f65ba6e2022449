import widgets/tabs
import ../selection { Panel }
import ./cage_panel { CagePanel }
import ./grid_panel { GridPanel }
import ./swaps_panel { SwapsPanel }

pub view SidePanel() {
  <aside class="side-panel" id="side-panel">
    <tabs.Tabs
      id="panels"
      aria-label="Details"
      items={Panel.all}
      selected={selection.panel}
      on.select={selection.show_panel(value)}
    >
      view label(item) { {item.label} }
    </tabs.Tabs>
    <tabs.Panel id="panels" class="panel">
      match selection.panel {
        :swaps => <SwapsPanel/>
        :cage => <CagePanel/>
        :grid => <GridPanel/>
      }
    </tabs.Panel>
  </aside>
}
