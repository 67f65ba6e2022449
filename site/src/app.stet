import widgets/dialog
import widgets/toasts
import widgets/tooltips
import ./cage_table { CageTable }
import ./current_picker { CurrentPicker }
import ./headline { Headline }
import ./help { HelpDialog }
import ./keys { ShortcutSheet, hear_key }
import ./map/site_map { SiteMap }
import ./panels/side_panel { SidePanel }
import ./plan
import ./top_bar { TopBar }
import ./week_picker { WeekPicker }

view Page() {
  <div class="app" on.keydown={hear_key(event)}>
    <TopBar/>
    <main>
      <section class="overview" aria-label="Site plan">
        if plan.is_unreadable {
          <p class="alert warning">
            "Your saved plan couldn't be read, so this is the sample farm."
          </p>
        }
        <Headline/>
        <CurrentPicker/>
        <WeekPicker/>
        <SiteMap/>
      </section>
      <SidePanel/>
      <CageTable/>
    </main>
    <HelpDialog><ShortcutSheet/></HelpDialog>
    <dialog.ConfirmDialog/>
    <toasts.ToastList/>
    <tooltips.Tooltips/>
  </div>
}
