import widgets/tabs
import ../selection { Panel }
import ./cage_panel { CagePanel }
import ./current_panel { CurrentPanel }
import ./grid_panel { GridPanel }
import ./site_panel { SitePanel }
import ./swaps_panel { SwapsPanel }

pub view SidePanel() {
  <aside class="side-panel" class.printed={selection.panel == :swaps} id="side-panel">
    <tabs.Tabs
      id="panels"
      aria-label="Details"
      items={Panel.all}
      selected={selection.panel}
      on.select={selection.show_panel(value)}
    >
      view label(item) { {item.label} }
    </tabs.Tabs>
    <tabs.Panel id="panels" class="panel">
      match selection.panel {
        :swaps => <SwapsPanel/>
        :cage => <CagePanel/>
        :grid => <GridPanel/>
        :currents => <CurrentPanel/>
        :site => <SitePanel/>
      }
    </tabs.Panel>
  </aside>
}
