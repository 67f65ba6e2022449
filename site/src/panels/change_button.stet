// A button that makes the change that it showed when it was pressed, or none.
import widgets/toasts
import ./field { leave_field }

// A press is stale unless the button's present change was on screen when the press began.
type Press = fresh | stale

// `basis` is whatever decides which change the button makes.
pub view ChangeButton<T: Equal + Copy + Owned>(basis: T, children: view(), on.press, ...button) {
  var press: Press? = none

  // When this basis came on screen, by the clock that stamps events.
  var shown_at: F64? = none

  task follow_basis {
    restart on basis

    on_exit(() => withdraw())

    // A frame begins before it's painted, so only the one after it shows that this has been.
    _ = await Window.next_frame()
    @shown_at = await Window.next_frame()

    // If the task ended here, `on_exit` would withdraw a basis that's still on screen.
    await until false
  }

  // The basis has changed, or the button has gone. Either way the click may never come, so the
  // message can't wait for it.
  fn withdraw() {
    @shown_at = none
    if @press != :fresh { return }
    @press = :stale

    // Someone whose press saved an entry wouldn't expect that to stop it. Any other change, such as
    // an Undo or another tab's, stops a press with no message.
    if save_entry.running {
      toasts.show(
        "The plan has changed, so that wasn't done. Check the new advice.",
        kind: :warning,
      )
    }
  }

  // A press that's made during a pause is only heard afterwards, so this goes by when it was made.
  fn judge(time: F64) -> Press {
    if @shown_at is some(shown) and shown <= time { :fresh } else { :stale }
  }

  // This runs until the next frame, by when whatever the entry changes has been drawn. So if the
  // basis is withdrawn while it's running, the entry is why.
  action save_entry() {
    restart if running

    leave_field()
    _ = await Window.next_frame()
  }

  // The next change takes this one's place, and a double click mustn't make that too.
  fn end(click: PointerEvent) {
    // A screen reader's click may come with no press before it.
    ended = @press.take() else judge(click.time_stamp)
    if ended == :fresh and click.click_count <= 1 { on.press() }
  }

  <button
    on.pointerdown={@press = judge(event.time_stamp)}
    on.keydown={
      if event.key is "Enter" | " " and not event.repeat { @press = judge(event.time_stamp) }
    }
    on.mousedown={if event.button == 0 { save_entry() }}
    on.click={end(event)}
    ...
  >
    children()
  </button>
}
