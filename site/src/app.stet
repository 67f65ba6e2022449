import widgets/toasts
import widgets/tooltips
import ./cage_table { CageTable }
import ./current_picker { CurrentPicker }
import ./headline { Headline }
import ./map/drag
import ./map/site_map { SiteMap }
import ./panels/side_panel { SidePanel }
import ./top_bar { TopBar }

view Page() {
  <div class="app" on.keydown.escape={drag.cancel()}>
    <TopBar/>
    <main>
      <section class="overview" aria-label="Site plan">
        <Headline/>
        <CurrentPicker/>
        <SiteMap/>
      </section>
      <SidePanel/>
      <CageTable/>
    </main>
    <toasts.ToastList/>
    <tooltips.Tooltips/>
  </div>
}
