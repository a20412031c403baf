// Asks which beat a pan should tip on. That beat gets the size advice, and can be kept as a cue.
import ./cue_panel { KeepAsCue }
import ./layout { Pan, PanNumber }
import ./studio

// The beat stays when another pan is selected, so that several can be aimed at it.
var typed = ""
pub live wanted_beat = @typed.trim().to_int()
pub live is_blank = @typed.is_blank()

pub fn aim_at(number: PanNumber, beat: Int) {
  studio.select(:pan(number))
  @typed = "{beat}"
}

pub view Aim(number: PanNumber, pan: Pan, children: view()) {
  <div class="aim" id="aim" tabindex="-1">
    <label>
      "Tip it on beat" <input inputmode="numeric" autocomplete="off" value={edit @typed}/>
    </label>
    <KeepAsCue key={@typed} number={number} pan={pan} wanted={@wanted_beat}/>
    children()
  </div>
}
