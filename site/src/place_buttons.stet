// An unseen button over each place in the picture, for the pointer, the keys and screen readers.
import icons { Icon }
import ./geometry { column_width, column_x, place_band, place_under, scene_height, scene_width }
import ./places { Direction, Place, all_places, can_move, item_at, nearest_free_place }
import ./playback
import ./studio

// A press that stays within this many pixels of where it began is a tap, even across an edge.
const slip_pixels = 8.0

// What a press has been so far. It only ever goes on to a later case.
type Gesture =
  // It has stayed close to where in the window it began.
  | tap(x: F64, y: F64)
  // It has gone further, but has never left its own place.
  | drag_in_place
  // It has left its place, though it may have come back.
  | drag(over: Place?)

// A pointer that's down on a pan or a hole.
data Press { pointer: Int, from: Place, gesture: Gesture }

var press: Press? = none

// Whether the pointer last went down on a pan or a hole. If so, `end_press` does all that's needed.
// A click may follow, on that place or the next, and mustn't put a new pan there.
var is_click_from_press = false

// Tab stops at just this place, and the arrow keys reach the others.
var tab_stop = Place.roof(0)

pub view PlaceButtons() {
  <div
    class="places"
    role="group"
    aria-label="The attic"
    on.pointermove={follow_press(event)}
    on.pointerup={end_press(event)}
    on.pointercancel={@press = none}
  >
    for i, place in all_places key i { <PlaceButton place={place}/> }
  </div>
}

view PlaceButton(place: Place) {
  live item = item_at(studio.layout, place)
  live is_target = @press is some(press)
    and press.gesture == :drag(place)
    and can_move(studio.layout, press.from, place)

  (top, height) = place_band(place)

  <button
    id={id_of(place)}
    class="plain"
    class.taken={@item is not none}
    class.target={@is_target}
    aria-label={label_of(place)}
    aria-current={@item is not none and @item == studio.selected}
    tabindex={if place == @tab_stop { 0 } else { -1 }}
    style.left="{100.0 * column_x(place.row_and_column().1) / scene_width}%"
    style.top="{100.0 * top / scene_height}%"
    style.width="{100.0 * column_width / scene_width}%"
    style.height="{100.0 * height / scene_height}%"
    on.focus={@tab_stop = place}
    on.click={handle_click(place, event)}
    on.pointerdown={begin_press(place, event)}
    // With a handler here, the pointer's moves still reach the attic when it's dragged outside.
    on.pointermove={}
    on.keydown={handle_key(place, event)}
  >
    if @item is none {
      <Icon name={if @is_target { icons.arrow_down_to_line } else { icons.plus }}/>
    }
  </button>
}

fn id_of(place: Place) -> HtmlName {
  (row, column) = place.row_and_column()
  "place-{row + 1}-{column + 1}"
}

fn label_of(place: Place) -> Text {
  (row, column) = place.row_and_column()
  on_shelf = "on shelf {row + 1}, column {column + 1}"
  match item_at(studio.layout, place) {
    some(:hole(_)) => "Hole over column {column + 1}"
    some(:pan(number)) => "Pan {number} {on_shelf}"
    none if place is :roof(_) => "Poke a hole over column {column + 1}"
    none => "Put a pan {on_shelf}"
  }
}

fn choose(place: Place) {
  studio.choose(place)
  if studio.selected is some(:pan(number)) { playback.tap(number) }
}

// A click chooses what no press does: an empty place, or any place by the keys or a screen reader.
fn handle_click(place: Place, event: PointerEvent) {
  // A click that no pointer made has a count of 0, and the pointer's last press has no part in it.
  is_by_pointer = event.click_count > 0
  if not (is_by_pointer and @is_click_from_press) { choose(place) }
}

fn begin_press(place: Place, event: PointerEvent) {
  @is_click_from_press = event.button == 0 and item_at(studio.layout, place) is not none
  if not @is_click_from_press { return }
  @press = Press { pointer: event.id, from: place, gesture: :tap(event.client_x, event.client_y) }
}

fn follow_press(event: PointerEvent) {
  held = @press else return
  if held.pointer != event.id { return }
  over = place_under(event.x * scene_width / event.width, event.y * scene_height / event.height)
  gesture: Gesture = match held.gesture {
    :tap(x, y) if (event.client_x - x).hypot(event.client_y - y) <= slip_pixels => return
    :tap(_, _) | :drag_in_place if over == held.from => :drag_in_place
    else => :drag(over)
  }

  @press = Press { ..held, gesture }
}

// A tap can't wait for its click, since a finger that slips may send that to the next place.
fn end_press(event: PointerEvent) {
  held = @press else return
  if held.pointer != event.id { return }
  match held.gesture {
    :tap(_, _) | :drag_in_place => choose(held.from)
    :drag(over) => if over is some(to) { studio.move(held.from, to) }
  }

  @press = none
}

fn handle_key(place: Place, event: KeyEvent) {
  if event.alt or event.ctrl or event.meta { return }
  match event.key {
    "ArrowLeft" => go(place, :left, event.shift)
    "ArrowRight" => go(place, :right, event.shift)
    "ArrowUp" => go(place, :up, event.shift)
    "ArrowDown" => go(place, :down, event.shift)
    "Delete" | "Backspace" => if item_at(studio.layout, place) is some(item) { studio.remove(item) }
    "Escape" if @press is not none => @press = none
    else => return
  }

  event.prevent_default()
}

fn go(from: Place, direction: Direction, is_carrying: Bool) {
  goal = if is_carrying {
    nearest_free_place(studio.layout, from, direction)
  } else {
    from.toward(direction, 1)
  }

  to = goal else return
  if is_carrying { studio.move(from, to) }
  Window.focus(id_of(to))
}
