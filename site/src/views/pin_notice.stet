// Says which pins a guest's move took out.
import ../state/pin_notice
import ./wording

// It takes up room of its own, so that it can't cover the lists of seats.
pub view PinNotice() {
  task come_into_view {
    restart on pin_notice.freed_pins

    if not pin_notice.freed_pins.is_empty() { Window.scroll_into_view("pin-notice") }
  }

  <div id="pin-notice" role="status">
    if not pin_notice.freed_pins.is_empty() {
      <p>{wording.pins_taken_out(pin_notice.freed_pins)}</p>
    }
  </div>
}
