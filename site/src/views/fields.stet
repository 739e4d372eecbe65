// Fields that take a value when it's entered, and turn down one that doesn't fit.
import widgets/toasts
import ../grid { Height }
import ../units { Meters }

// The value, its limits and the change are in centimeters.
pub view MetersField(label: Str, centimeters: Int, low: Int, high: Int, on.change: Int) {
  fn enter(entered: Meters) {
    if low <= entered.units <= high { return on.change(entered.units) }
    toasts.show("{label} must be from {units.meters(low)} to {units.meters(high)}.", kind: :error)
  }

  <label class="field">
    {label}
    <span class="input">
      <input
        inputmode="decimal"
        aria-label={label}
        value={Meters.units(centimeters)}
        on.change={enter(value)}
      />
      <span>"m"</span>
    </span>
  </label>
}

pub view HeightField(label: Str, height: Height, on.change: Height) {
  <MetersField
    label={label}
    centimeters={height}
    low={grid.lowest}
    high={grid.highest}
    on.change={on.change(value)}
  />
}

// A name that's left blank stays as it was.
pub view NameField(label: Str, name: Str, on.change: Text) {
  <label class="field">
    {label}
    <input
      maxlength="40"
      value={name}
      on.change={if not value.is_blank() { on.change(value.trim()) }}
    />
  </label>
}
