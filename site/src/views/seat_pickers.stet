// The lists of seats, from which a guest is moved.
import browser
import widgets/menus
import ../rules/guests { Guest }
import ../state/commands
import ../state/game
import ./faces { Portrait }

// A plain select would move the guest to each seat that the arrow keys passed.
pub view SeatPickers() {
  if not game.table.is_added() { return }

  <div
    class="seat-pickers"
    role="group"
    aria-label="Move a guest"
    on.mount={keep_shortcuts(element)}
  >
    <span>"Move a guest"</span>
    for singer, delay in game.setting.delays key singer {
      if singer == 0 { continue }
      guest = Guest.all[singer]
      <menus.Select class="small" aria-label="{guest.label} comes in on">
        view label() { <Portrait guest={guest}/>"Beat {delay + 1}" }
        for seat in game.setting.seats_for(singer) {
          <menus.Option selected={seat == delay} on.click={game.move_guest(singer, seat)}>
            "Beat {seat + 1}"
          </menus.Option>
        }
      </menus.Select>
    }
  </div>
}

// A closed list takes any letter as the start of an option's name, so the shortcuts have to hear
// the key before it does.
fn keep_shortcuts(pickers: HTMLElement) {
  pickers.on_keydown(event => {
    if event.target_element?.matches("[aria-expanded=false]") != true { return }
    key = KeyEvent {
      key: event.key,
      code: event.code,
      shift: event.shift_key,
      ctrl: event.ctrl_key,
      alt: event.alt_key,
      meta: event.meta_key,
      repeat: event.repeat,
    }

    if commands.press(key) {
      event.prevent_default()
      event.stop_propagation()
    }
  }, capture: true)
}
