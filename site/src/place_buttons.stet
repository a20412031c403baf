// An unseen button over each place in the picture, for the pointer, the keys and screen readers.
import icons { Icon }
import ./geometry { column_width, column_x, place_band, place_under, scene_height, scene_width }
import ./places { Direction, Place, all_places, can_move, item_at, nearest_free_place }
import ./playback
import ./studio

data Drag { pointer: Int, from: Place, over: Place? }

var drag: Drag? = none

// A drag ends with a click on the place that it left, which mustn't put a new pan there.
var was_dragged = false

// Tab stops at just this place, and the arrow keys reach the others.
var tab_stop = Place.roof(0)

pub view PlaceButtons() {
  <div
    class="places"
    role="group"
    aria-label="The attic"
    on.pointermove={follow(event)}
    on.pointerup={let_go(event)}
    on.pointercancel={@drag = none}
  >
    for i, place in all_places key i { <PlaceButton place={place}/> }
  </div>
}

view PlaceButton(place: Place) {
  live item = item_at(studio.layout, place)
  live is_target =
    @drag is some(drag) and drag.over == place and can_move(studio.layout, drag.from, place)

  (top, height) = place_band(place)

  <button
    id={id_of(place)}
    class="plain"
    class.taken={@item is not none}
    class.target={@is_target}
    aria-label={label_of(place)}
    aria-current={@item is not none and @item == studio.selected}
    tabindex={if place == @tab_stop { 0 } else { -1 }}
    style.left="{100.0 * column_x(place.row_and_column().1) / scene_width}%"
    style.top="{100.0 * top / scene_height}%"
    style.width="{100.0 * column_width / scene_width}%"
    style.height="{100.0 * height / scene_height}%"
    on.focus={@tab_stop = place}
    on.click={if event.click_count == 0 or not @was_dragged { choose(place) }}
    on.pointerdown={take_hold(place, event)}
    on.pointermove={}
    on.keydown={press(place, event)}
  >
    if @item is none {
      <Icon name={if @is_target { icons.arrow_down_to_line } else { icons.plus }}/>
    }
  </button>
}

fn id_of(place: Place) -> HtmlName {
  (row, column) = place.row_and_column()
  "place-{row + 1}-{column + 1}"
}

fn label_of(place: Place) -> Text {
  (row, column) = place.row_and_column()
  on_shelf = "on shelf {row + 1}, column {column + 1}"
  match item_at(studio.layout, place) {
    some(:hole(_)) => "Hole over column {column + 1}"
    some(:pan(number)) => "Pan {number} {on_shelf}"
    none if place is :roof(_) => "Poke a hole over column {column + 1}"
    none => "Put a pan {on_shelf}"
  }
}

fn choose(place: Place) {
  studio.choose(place)
  if studio.selected is some(:pan(number)) { playback.tap(number) }
}

fn take_hold(place: Place, event: PointerEvent) {
  @was_dragged = false
  if event.button != 0 or item_at(studio.layout, place) is none { return }
  @drag = Drag { pointer: event.id, from: place, over: place }
}

fn follow(event: PointerEvent) {
  held = @drag else return
  if held.pointer != event.id { return }
  over = place_under(event.x * scene_width / event.width, event.y * scene_height / event.height)
  if over != held.from { @was_dragged = true }
  @drag = Drag { ..held, over }
}

fn let_go(event: PointerEvent) {
  held = @drag else return
  if held.pointer != event.id { return }
  if held.over is some(to) { studio.move(held.from, to) }
  @drag = none
}

fn press(place: Place, event: KeyEvent) {
  if event.alt or event.ctrl or event.meta { return }
  match event.key {
    "ArrowLeft" => go(place, :left, event.shift)
    "ArrowRight" => go(place, :right, event.shift)
    "ArrowUp" => go(place, :up, event.shift)
    "ArrowDown" => go(place, :down, event.shift)
    "Delete" | "Backspace" => if item_at(studio.layout, place) is some(item) { studio.remove(item) }
    "Escape" if @drag is not none => @drag = none
    else => return
  }

  event.prevent_default()
}

fn go(from: Place, direction: Direction, is_carrying: Bool) {
  goal = if is_carrying {
    nearest_free_place(studio.layout, from, direction)
  } else {
    from.toward(direction, 1)
  }

  to = goal else return
  if is_carrying { studio.move(from, to) }
  Window.focus(id_of(to))
}
