// The picture of the table, with everything on it and everyone round it.
import browser
import page
import ../drawing/geometry { Point, Spot, picture_size }
import ../drawing/stroke { can_start_at }
import ../rules/tables
import ../state/choir
import ../state/game
import ./candle { Candle }
import ./cloth { Cloth, RingNames }
import ./cursor { Guide, press_key }
import ./help { Invitation }
import ./melody { Beads, Rests, Threads }
import ./singers { Hand, Seats }
import ./tangles { Tangles }

// Only the pointer that began a stroke can go on with it.
var drawing_pointer: Int? = none
var hovered: Int? = none

// The sideboard keeps its height during a stroke. If it followed the list of knots, the page might
// scroll, and move the table from under the pointer.
var height_at_press: F64? = none
pub live held_height = if @drawing_pointer is none { none } else { @height_at_press }

fn spot_of(event: PointerEvent) -> Spot {
  x = (event.x / event.width - 0.5) * picture_size
  y = (event.y / event.height - 0.5) * picture_size
  Point { x, y }.spot(game.beats)
}

// Whether another finger was already on the screen. That's so until they've all lifted.
fn is_extra_finger(event: PointerEvent) -> Bool {
  event.touch and browser.event_of(event.handle)?.as<browser.PointerEvent>()?.is_primary == false
}

fn press(event: PointerEvent) {
  // Two fingers are for zooming.
  if is_extra_finger(event) {
    game.abandon_stroke()
    return
  }

  is_second_pointer = @drawing_pointer is some(id) and id != event.id
  if is_second_pointer or event.button != 0 or not can_start_at(spot_of(event)) { return }
  @drawing_pointer = event.id
  @height_at_press = page.rect(".sideboard")?.height
  game.begin_stroke(spot_of(event))
}

fn move(event: PointerEvent) {
  spot = spot_of(event)
  is_hovering = @drawing_pointer is none and can_start_at(spot)
  @hovered = if is_hovering { spot.nearest_beat(game.beats) } else { none }
  if @drawing_pointer == event.id { game.extend_stroke(spot) }
}

fn release(event: PointerEvent) {
  if @drawing_pointer != event.id { return }
  @drawing_pointer = none
  game.finish_stroke()
}

fn cancel(event: PointerEvent) {
  if @drawing_pointer != event.id { return }
  @drawing_pointer = none
  game.abandon_stroke()
}

pub view Board() {
  <svg
    id="board"
    viewBox="-500 -500 1000 1000"
    role="application"
    tabindex="0"
    aria-label="The table. Left and Right choose a beat, Up and Down move its note, T makes it a hold and R a rest."
    on.pointerdown={press(event)}
    on.pointermove={move(event)}
    on.pointerup={release(event)}
    on.pointercancel={cancel(event)}
    on.pointerleave={@hovered = none}
    on.keydown={
      @hovered = none
      press_key(event)
    }
  >
    <Cloth beats={game.beats}/>
    <Candle is_lit={game.passes}/>
    if game.is_blank and game.draft.puzzle == tables.all[0].puzzle { <Invitation/> }
    <Rests/>
    <Threads/>
    <RingNames beats={game.beats} scale={game.setting.harmony.scale}/>
    <Tangles/>
    if (@hovered else game.selected) is some(place) and place < game.beats {
      <Guide place={place}/>
    }
    <Beads/>
    if choir.progress is some(progress) { <Hand progress={progress}/> }
    <Seats/>
  </svg>
}
