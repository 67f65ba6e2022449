// Starts, opens, downloads and prints a plan.
import browser
import icons { Icon }
import json
import uploads
import widgets/dialog
import widgets/menus
import widgets/toasts
import ./farm { Farm }
import ./plan
import ./sample { blank_farm, sample_farm }
import ./selection

pub view FarmMenu() {
  <uploads.FileButton
    class="ghost"
    accept=".json"
    multiple={false}
    on.files={for file in value { open_file(file) }}
  >
    "Open"
  </uploads.FileButton>
  <menus.Menu class="ghost">
    view label() { "Plan" <Icon name={icons.chevron_down}/> }
    <menus.MenuItem on.click={download()}>"Download a copy"</menus.MenuItem>
    <menus.MenuItem on.click={Window.print()}>"Print"</menus.MenuItem>
    <menus.MenuItem on.click={switch_to(blank_farm)}>"Start an empty farm"</menus.MenuItem>
    <menus.MenuItem on.click={switch_to(sample_farm)}>"Load the sample farm"</menus.MenuItem>
  </menus.Menu>
}

fn download() {
  Files.download(File([json.encode(plan.saved_farm)], "{plan.farm.name}.json"))
}

action open_file(file: File) {
  queue if running

  text = await Files.read_text(file)
  if json.try_decode<Farm>(text else "") is some(opened) {
    switch_to(opened)
  } else {
    toasts.show("That file isn't a plan from this page, or it's damaged.", kind: :error)
  }
}

// Undo doesn't outlast a reload, so ask before replacing anyone's own work.
action switch_to(next: Farm) {
  queue if running

  if plan.farm != sample_farm and plan.farm != blank_farm {
    detail = "This browser keeps one plan. To keep this one too, download a copy first."
    if not await dialog.confirm("Replace {plan.farm.name}?", detail: detail, accept: "Replace") {
      return
    }
  }

  plan.save(next)
  selection.start_over()
}
