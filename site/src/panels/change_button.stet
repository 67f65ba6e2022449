// A button that makes the change that it showed when it was pressed, or none.
import browser
import widgets/toasts

// A press is stale unless the button's present change was on screen when the press began.
type Press = fresh | stale

// `basis` is whatever decides which change the button makes.
pub view ChangeButton<T: Equal + Copy + Owned>(basis: T, children: view(), on.press, ...button) {
  var press: Press? = none

  // When this basis came on screen, by the clock that stamps events.
  var shown_at: F64? = none

  task follow_basis {
    restart on basis

    on_exit(() => withdraw())

    // A frame begins before it's painted, so only the one after it shows that this has been.
    _ = await Window.next_frame()
    @shown_at = await Window.next_frame()
    await until false
  }

  // The basis has changed, or the button has gone. Either way the click may never come, so the
  // message can't wait for it.
  fn withdraw() {
    @shown_at = none
    if @press != :fresh { return }
    @press = :stale
    if save_entry.running {
      toasts.show(
        "The plan has changed, so that wasn't done. Check the new advice.",
        kind: :warning,
      )
    }
  }

  // A press that's made during a pause is only heard afterwards, so this goes by when it was made.
  fn judge(time: F64) -> Press {
    if @shown_at is some(shown) and shown <= time { :fresh } else { :stale }
  }

  // Leaving a field saves its entry. Whatever that changes is drawn before the next frame.
  action save_entry() {
    restart if running

    if document.active_element is some(focused) { focused.blur() }
    _ = await Window.next_frame()
  }

  // The next change takes this one's place, and a double click mustn't make that too.
  fn end(click: PointerEvent) {
    // A screen reader's click may come with no press before it.
    ended = @press.take() else judge(click.time_stamp)
    if ended == :fresh and click.click_count <= 1 { on.press() }
  }

  <button
    on.pointerdown={@press = judge(event.time_stamp)}
    on.keydown={
      if event.key is "Enter" | " " and not event.repeat { @press = judge(event.time_stamp) }
    }
    on.mousedown={if event.button == 0 { save_entry() }}
    on.click={end(event)}
    ...
  >
    children()
  </button>
}
