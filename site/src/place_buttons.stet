// An unseen button over each place in the picture, for the pointer, the keys and screen readers.
import icons { Icon }
import ./geometry { column_width, column_x, place_band, place_under, scene_height, scene_width }
import ./places { Direction, Place, all_places, can_move, item_at, nearest_free_place }
import ./playback
import ./studio

// A press that stays within this many pixels of where it began is a tap, even across an edge.
const slip_pixels = 8.0

// `start` is where in the window the press began, until it has gone further than a slip.
data Drag { pointer: Int, from: Place, over: Place?, start: (F64, F64)?, has_left: Bool = false }

var drag: Drag? = none

// A press on a pan or a hole is dealt with when it's let go. A click may follow, on that place or
// the next, and mustn't put a new pan there.
var was_held = false

// Tab stops at just this place, and the arrow keys reach the others.
var tab_stop = Place.roof(0)

pub view PlaceButtons() {
  <div
    class="places"
    role="group"
    aria-label="The attic"
    on.pointermove={follow(event)}
    on.pointerup={let_go(event)}
    on.pointercancel={@drag = none}
  >
    for i, place in all_places key i { <PlaceButton place={place}/> }
  </div>
}

view PlaceButton(place: Place) {
  live item = item_at(studio.layout, place)
  live is_target =
    @drag is some(drag) and drag.over == place and can_move(studio.layout, drag.from, place)

  (top, height) = place_band(place)

  <button
    id={id_of(place)}
    class="plain"
    class.taken={@item is not none}
    class.target={@is_target}
    aria-label={label_of(place)}
    aria-current={@item is not none and @item == studio.selected}
    tabindex={if place == @tab_stop { 0 } else { -1 }}
    style.left="{100.0 * column_x(place.row_and_column().1) / scene_width}%"
    style.top="{100.0 * top / scene_height}%"
    style.width="{100.0 * column_width / scene_width}%"
    style.height="{100.0 * height / scene_height}%"
    on.focus={@tab_stop = place}
    on.click={if event.click_count == 0 or not @was_held { choose(place) }}
    on.pointerdown={take_hold(place, event)}
    on.pointermove={}
    on.keydown={press(place, event)}
  >
    if @item is none {
      <Icon name={if @is_target { icons.arrow_down_to_line } else { icons.plus }}/>
    }
  </button>
}

fn id_of(place: Place) -> HtmlName {
  (row, column) = place.row_and_column()
  "place-{row + 1}-{column + 1}"
}

fn label_of(place: Place) -> Text {
  (row, column) = place.row_and_column()
  on_shelf = "on shelf {row + 1}, column {column + 1}"
  match item_at(studio.layout, place) {
    some(:hole(_)) => "Hole over column {column + 1}"
    some(:pan(number)) => "Pan {number} {on_shelf}"
    none if place is :roof(_) => "Poke a hole over column {column + 1}"
    none => "Put a pan {on_shelf}"
  }
}

fn choose(place: Place) {
  studio.choose(place)
  if studio.selected is some(:pan(number)) { playback.tap(number) }
}

fn take_hold(place: Place, event: PointerEvent) {
  @was_held = event.button == 0 and item_at(studio.layout, place) is not none
  if not @was_held { return }
  start = (event.client_x, event.client_y)
  @drag = Drag { pointer: event.id, from: place, over: place, start }
}

fn follow(event: PointerEvent) {
  held = @drag else return
  if held.pointer != event.id { return }
  if held.start is some((x, y)) and (event.client_x - x).hypot(event.client_y - y) <= slip_pixels {
    return
  }

  over = place_under(event.x * scene_width / event.width, event.y * scene_height / event.height)
  @drag = Drag { ..held, over, start: none, has_left: held.has_left or over != held.from }
}

fn let_go(event: PointerEvent) {
  held = @drag else return
  if held.pointer != event.id { return }
  if held.over is some(to) { studio.move(held.from, to) }
  if not held.has_left { choose(held.from) }
  @drag = none
}

fn press(place: Place, event: KeyEvent) {
  if event.alt or event.ctrl or event.meta { return }
  match event.key {
    "ArrowLeft" => go(place, :left, event.shift)
    "ArrowRight" => go(place, :right, event.shift)
    "ArrowUp" => go(place, :up, event.shift)
    "ArrowDown" => go(place, :down, event.shift)
    "Delete" | "Backspace" => if item_at(studio.layout, place) is some(item) { studio.remove(item) }
    "Escape" if @drag is not none => @drag = none
    else => return
  }

  event.prevent_default()
}

fn go(from: Place, direction: Direction, is_carrying: Bool) {
  goal = if is_carrying {
    nearest_free_place(studio.layout, from, direction)
  } else {
    from.toward(direction, 1)
  }

  to = goal else return
  if is_carrying { studio.move(from, to) }
  Window.focus(id_of(to))
}
