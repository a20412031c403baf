import ./studio

// Where every drop is.
pub view Tally() {
  <dl class="panel tally" aria-label="Every drop">
    <Figure label="drops in" drops={studio.attic.leaked}/>
    <Figure label="falling" drops={studio.attic.in_air()}/>
    <Figure label="in pans" drops={studio.attic.in_pans()}/>
    <Figure label="on the floor" drops={studio.attic.on_floor}/>
  </dl>
}

view Figure(label: Str, drops: Int) {
  <div><dt>{label}</dt><dd>{drops.with_commas()}</dd></div>
}
