import icons { Icon }
import ./current_picker { CurrentPicker }
import ./headline { Headline }
import ./map/site_map { SiteMap }
import ./plan

view Page() {
  <div class="app">
    <header class="top-bar">
      <h1><Icon name={icons.fish}/>"Fish Cage Oxygen Planner"</h1>
      <span class="farm-name">{plan.farm.name}</span>
    </header>
    <main>
      <section class="overview" aria-label="Site plan">
        <Headline/>
        <CurrentPicker/>
        <SiteMap/>
      </section>
    </main>
  </div>
}
