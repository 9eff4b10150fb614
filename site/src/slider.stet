// A slider that a finger can scroll over. The browser's own jumps as soon as it's touched.
import browser

// A finger that has `landed` hasn't yet shown whether it's tapping, sliding or scrolling.
type Finger = away | landed(Landing) | sliding | scrolling

// `position` is where a tap would put the slider.
data Landing { x: F64, y: F64, stops_a_scroll: Bool, position: Int? = none }

pub view Slider(position: Int, on.slide: Int, on.release, ...input) {
  var finger = Finger.away

  fn slide(to: Int, handle: EventHandle) {
    if @finger is :away | :sliding { return on.slide(to) }
    if @finger is :landed(landing) { @finger = :landed(Landing { ..landing, position: to }) }

    // The page redraws no slider while it's held, so the thumb has to be put back from here.
    if browser.event_of(handle)?.target?.as<HTMLInputElement>() is some(input) {
      input.value = "{position}"
    }
  }

  fn land(event: TouchEvent) {
    touch = event.changed_touches[0]

    // A touch can't be canceled if the page is still gliding under it.
    @finger = :landed(Landing {
      x: touch.client_x,
      y: touch.client_y,
      stops_a_scroll: not event.cancelable,
    })
  }

  // A browser first reports a move as it chooses whether to scroll, which it does by the same test.
  fn follow(event: TouchEvent) {
    :landed(landing) = @finger else return
    touch = event.changed_touches[0]
    is_sideways = (touch.client_x - landing.x).abs() > (touch.client_y - landing.y).abs()
    @finger = if is_sideways { :sliding } else { :scrolling }
  }

  fn lift() {
    if @finger is :landed(Landing { position: some(to), stops_a_scroll: false, .. }) {
      on.slide(to)
    }

    let_go()
  }

  fn let_go() {
    @finger = :away
    on.release()
  }

  <input
    type="range"
    value={position}
    on.input={slide(value, event.handle)}
    on.change={on.release()}
    on.blur={on.release()}
    on.touchstart={land(touch_event(event.handle))}
    on.touchmove={follow(touch_event(event.handle))}
    on.touchend={lift()}
    on.touchcancel={let_go()}
    ...
  />
}

fn touch_event(handle: EventHandle) -> TouchEvent {
  browser.event_of(handle)?.as<TouchEvent>() else panic("it's a touch")
}
