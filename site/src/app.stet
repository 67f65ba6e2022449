import widgets/tooltips
import ./current_picker { CurrentPicker }
import ./headline { Headline }
import ./map/site_map { SiteMap }
import ./panels/swaps_panel { SwapsPanel }
import ./top_bar { TopBar }

view Page() {
  <div class="app">
    <TopBar/>
    <main>
      <section class="overview" aria-label="Site plan">
        <Headline/>
        <CurrentPicker/>
        <SiteMap/>
      </section>
      <aside class="side-panel"><div class="panel"><SwapsPanel/></div></aside>
    </main>
    <tooltips.Tooltips/>
  </div>
}
