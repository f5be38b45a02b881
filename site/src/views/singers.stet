// The singers in their seats, and the hand that sweeps the table as they sing.
import browser
import icons { Icon }
import widgets/menus
import ../drawing/geometry { Spot, cloth_radius, degrees, on_spoke, ring_radius }
import ../drawing/thread
import ../rules/guests { Guest }
import ../state/choir
import ../state/commands
import ../state/game
import ../state/pin_notice
import ./faces { Face, Mood }
import ./wording

const seat_radius = 454.0

pub view Seats() {
  for singer, delay in game.setting.delays key singer { <Seat singer={singer} delay={delay}/> }
}

view Seat(singer: Int, delay: Int) {
  live mood = mood_of(singer)
  live is_holding = choir.is_holding(singer)
  live beside =
    Spot { beat: F64(delay) + F64(game.beats) / 36.0, radius: seat_radius }.point(game.beats)

  <g transform="translate({on_spoke(delay, game.beats, seat_radius).svg()})">
    <g
      class="head"
      class.swaying={@mood == :singing}
      class.holding={@is_holding}
      class.back={((choir.step else 0) + singer) % 2 == 1}
    >
      <Face guest={Guest.all[singer]} mood={@mood}/>
    </g>
  </g>
  if choir.note_of(singer) is some(pitch) {
    <text key={choir.step} class="syllable" class.holding={@is_holding} x={@beside.x} y={@beside.y}>
      {game.setting.harmony.scale.syllable(pitch).name}
    </text>
  }
}

fn mood_of(singer: Int) -> Mood {
  if choir.is_clashing(singer) { return :wincing }
  if choir.note_of(singer) is not none { return :singing }
  if game.passes { :pleased } else { :waiting }
}

// Each voice that's singing is a light, where the hand crosses its thread.
pub view Hand(progress: F64) {
  live pitches = game.round.melody.pitches()

  <g class="hand" transform="rotate({degrees(progress, game.beats).to_fixed(2)})">
    <path d="M 0 -74 V {-cloth_radius}"/>
    for singer, delay in game.setting.delays key singer {
      pitch = choir.note_of(singer) else continue
      place = (choir.step else continue) - delay
      radius =
        thread.radius_at(@pitches, place, progress - progress.floor()) else ring_radius(pitch)
      <circle cy={-radius} r="11" fill={Guest.all[singer].color}/>
    }
  </g>
}

pub view GuestList() {
  <div class="guest-list" role="group" aria-label="Who sings">
    for singer, delay in game.setting.delays key singer {
      guest = Guest.all[singer]
      is_hushed = choir.hushed.has(singer)
      <button
        class="plain"
        aria-pressed={not is_hushed}
        data-tip="Comes in on beat {delay + 1}. Press to {if is_hushed { "hear" } else { "hush" }} this voice."
        style.border-color={guest.color}
        on.click={choir.toggle_hushed(singer)}
      >
        <Portrait guest={guest}/>
        if delay == 0 { {guest.label} } else { "{guest.label} +{delay}" }
        if is_hushed { <Icon name={icons.volume_x}/> }
      </button>
    }
  </div>
}

// A plain select would move the guest to each seat that the arrow keys passed.
pub view SeatPickers() {
  if not game.table.is_added() { return }

  <div
    class="seat-pickers"
    role="group"
    aria-label="Move a guest"
    on.mount={keep_shortcuts(element)}
  >
    <span>"Move a guest"</span>
    for singer, delay in game.setting.delays key singer {
      if singer == 0 { continue }
      guest = Guest.all[singer]
      <menus.Select class="small" aria-label="{guest.label} comes in on">
        view label() { <Portrait guest={guest}/>"Beat {delay + 1}" }
        for seat in game.setting.seats_for(singer) {
          <menus.Option selected={seat == delay} on.click={game.move_guest(singer, seat)}>
            "Beat {seat + 1}"
          </menus.Option>
        }
      </menus.Select>
    }
  </div>
}

// It takes up room of its own, so that it can't cover the lists of seats.
pub view PinNotice() {
  task come_into_view {
    restart on pin_notice.freed_pins

    if not pin_notice.freed_pins.is_empty() { Window.scroll_into_view("pin-notice") }
  }

  <div id="pin-notice" role="status">
    if not pin_notice.freed_pins.is_empty() {
      <p>{wording.pins_taken_out(pin_notice.freed_pins)}</p>
    }
  </div>
}

// A closed list takes any letter as the start of an option's name, so the shortcuts have to hear
// the key before it does.
fn keep_shortcuts(pickers: HTMLElement) {
  pickers.on_keydown(event => {
    if event.target_element?.matches("[aria-expanded=false]") != true { return }
    key = KeyEvent {
      key: event.key,
      code: event.code,
      shift: event.shift_key,
      ctrl: event.ctrl_key,
      alt: event.alt_key,
      meta: event.meta_key,
      repeat: event.repeat,
    }

    if commands.press(key) {
      event.prevent_default()
      event.stop_propagation()
    }
  }, capture: true)
}

view Portrait(guest: Guest) {
  <svg class="portrait" viewBox="-48 -52 96 96" aria-hidden="true"><Face guest={guest}/></svg>
}
