// The picture of the attic.
import ./attic { Fall, drip_from, fall_from }
import ./geometry { scene_height, scene_width }
import ./pan_picture { PanPicture }
import ./place_buttons { PlaceButtons }
import ./playback
import ./studio
import ./water_picture { FallPicture, HolePicture, Puddle, Route }

pub view Scene() {
  <div
    class="scene"
    class.raining={playback.is_playing}
    style.--beat="{playback.beat_length.ms()}ms"
  >
    <div class="rain"></div>
    <div class="room"></div>
    <svg viewBox="0 0 {scene_width} {scene_height}" aria-hidden="true">
      <Puddle drops={studio.attic.on_floor}/>
      if selected_water() is some(fall) { <Route fall={fall} layout={studio.layout}/> }
      for column, hole in studio.layout.holes key column {
        <HolePicture column={column} hole={hole}/>
      }
      for number, pan in studio.layout.pans key number { <PanPicture number={number} pan={pan}/> }
      <g key={studio.attic.beat}>
        for i, fall in studio.attic.falling key i { <FallPicture fall={fall}/> }
      </g>
    </svg>
    <PlaceButtons/>
  </div>
}

// The water that the selected hole or pan would let fall.
fn selected_water() -> Fall? {
  match try studio.selected {
    :hole(column) => drip_from(column)
    :pan(number) => {
      pan = try studio.layout.pans.get(number)
      fall_from(pan, pan.spill_column(), pan.limit())
    }
  }
}
