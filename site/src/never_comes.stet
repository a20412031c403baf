// Says why a beat that's after the repeat can't have a size, or be met as a cue.
import ./studio

pub view NeverComes(beat: Int) {
  if studio.repeat is some(last) {
    <p>"Beat {beat} never comes, since the piece repeats after beat {last}."</p>
  }
}
