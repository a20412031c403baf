// A slider with its label and its value in words.
pub view Slider(label: Str, shown: Str, low: Int, high: Int, amount: Int, on.slide: Int) {
  <label>
    <span>{label}</span>
    <span class="shown">{shown}</span>
    <input
      type="range"
      aria-label={label}
      aria-valuetext={shown}
      min={low}
      max={high}
      value={amount}
      on.input={on.slide(value)}
    />
  </label>
}
