// A button that makes the change that it showed when it was pressed, or none.
import browser
import widgets/toasts

// A press is stale if the button now stands for another change than it did when the press began.
type Press = fresh | stale

// `basis` is whatever decides which change the button makes.
pub view ChangeButton<T: Equal + Copy + Owned>(basis: T, children: view(), on.press, ...button) {
  var press: Press? = none

  task follow_basis {
    restart on basis

    on_exit(() => withdraw())
    await until false
  }

  // The basis has changed, or the button has gone. Either way the click may never come, so the
  // message can't wait for it.
  fn withdraw() {
    if @press != :fresh { return }
    @press = :stale
    if save_entry.running {
      toasts.show(
        "The plan has changed, so that wasn't done. Check the new advice.",
        kind: :warning,
      )
    }
  }

  fn begin() { @press = :fresh }

  // Leaving a field saves its entry. Whatever that changes is drawn before the next frame.
  action save_entry() {
    restart if running

    if document.active_element is some(focused) { focused.blur() }
    _ = await Window.next_frame()
  }

  // The next change takes this one's place, and a double click mustn't make that too.
  fn end(click: PointerEvent) {
    if @press.take() != :stale and click.click_count <= 1 { on.press() }
  }

  <button
    on.pointerdown={begin()}
    on.keydown={if event.key is "Enter" | " " and not event.repeat { begin() }}
    on.mousedown={if event.button == 0 { save_entry() }}
    on.click={end(event)}
    ...
  >
    children()
  </button>
}
