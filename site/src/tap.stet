// A button that can be tapped while other fingers are on the screen, when a browser sends no click.

pub view TapButton(children: view(), on.press, ...button) {
  // Whether the latest pointer to come down on the button has been lifted from it.
  var is_tapped = false

  // A tap acts at the touch's end, since only that can call off the click that a lone finger would
  // get, which would act again, or land on whatever the first had opened.
  <button
    ...
    on.click={on.press()}
    on.pointerdown={@is_tapped = false}
    on.pointerup={@is_tapped = is_over_target(event)}
    on.touchend={
      if @is_tapped {
        @is_tapped = false
        event.prevent_default()
        on.press()
      }
    }
  >
    children()
  </button>
}

fn is_over_target(event: PointerEvent) -> Bool {
  0.0 <= event.x <= event.width and 0.0 <= event.y <= event.height
}
