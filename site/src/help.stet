// A dialog that explains the page and its model.
import widgets/dialog
import ./grid { Net }

var is_open = false

pub fn open() { @is_open = true }

// `children` is shown at its end.
pub view HelpDialog(children: view()) {
  live slowing =
    Net.all.map(net => "{(net.passes * 100.0).to_fixed(0)}% if it's {net.name}").join(", ")

  if not @is_open { return }
  <dialog.Dialog class="help" aria-label="How it works" on.close={@is_open = false}>
    <header class="row">
      <h2>"How it works"</h2>
      <button class="end" on.click={@is_open = false}>"Close"</button>
    </header>
    <p>
      "Drag a grid to move it, or its round handle to turn it. Click a cage to enter its stock. "
      "With a grid in focus, the arrow keys move it, and Shift with Left or Right turns it."
    </p>
    <ol>
      <li>"Each current is sent through the site in narrow, straight strips."</li>
      <li>
        "At each wall of net, a strip keeps part of its speed: {@slowing}. A dark, broken rim marks a net that isn't clean."
      </li>
      <li>
        "The fish take oxygen while the strip is among them. A 300 g bass uses 210 mg per kg each hour "
        "at 20 °C, and twice that at 30 °C. Smaller fish use more for their weight."
      </li>
      <li>"In open water, the strip recovers at the site's rate of mixing."</li>
      <li>
        "A cage is rated by its average oxygen in its worst current. It's short if that's under 4 mg/L."
      </li>
      <li>
        "With a look-ahead, the fish grow each week by the Site panel's temperature and coefficient, "
        "until they're harvested. Swaps and the dial's offer have to be safe in every week."
      </li>
    </ol>
    <p class="alert warning">
      "These are round planning figures, which haven't been checked against a real farm. "
      "Use them to compare layouts, and trust your oxygen probes over them."
    </p>
    children()
  </dialog.Dialog>
}
