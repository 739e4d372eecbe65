// Fields that take a value when it's entered, and turn down one that doesn't fit. A number is tied
// to a draft, since a plain field doesn't tell its handler of text that can't be read. A draft
// reads the same spellings, such as "5,000", and leaves the refusal to its view.
import editing { Draft }
import widgets/toasts
import ../grid { Height }
import ../limits { Limits }
import ../printing
import ../units { Meters }

// A notice that went away by itself would do so unseen, behind the browser's print dialog.
fn refuse(notice: Str) {
  toasts.show(notice, kind: :error, duration: if printing.is_preparing { 0s } else { 5s })
}

// The value, its limits and the change are in centimeters.
pub view MetersField(label: Str, centimeters: Int, limits: Limits, on.change: Int) {
  var entry = Draft.of(Meters.units(centimeters))

  task follow_the_value {
    restart on centimeters

    @entry.set(Meters.units(centimeters))
  }

  fn enter() {
    if @entry.value() is some(entered) and limits.has(entered.units) {
      return on.change(entered.units)
    }

    @entry.set(Meters.units(centimeters))
    refuse("{label} must be {units.meters_range(limits)}.")
  }

  <label class="field">
    {label}
    <span class="input">
      <input inputmode="decimal" aria-label={label} value={edit @entry} on.change={enter()}/>
      <span>"m"</span>
    </span>
  </label>
}

pub view HeightField(label: Str, height: Height, on.change: Height) {
  <MetersField
    label={label}
    centimeters={height}
    limits={Limits { low: grid.lowest, high: grid.highest }}
    on.change={on.change(value)}
  />
}

pub view CountField(label: Str, count: Int, limits: Limits, unit: Str? = none, on.change: Int) {
  var entry = Draft.of(count)

  task follow_the_count {
    restart on count

    @entry.set(count)
  }

  fn enter() {
    if @entry.value() is some(entered) and limits.has(entered) { return on.change(entered) }
    @entry.set(count)
    range = "from {limits.low.with_commas()} to {limits.high.with_commas()}"
    refuse("{label} must be a whole number {range}.")
  }

  <label class="field">
    {label}
    <span class="input">
      <input inputmode="numeric" aria-label={label} value={edit @entry} on.change={enter()}/>
      if unit is some(symbol) { <span>{symbol}</span> }
    </span>
  </label>
}

// A name that's left blank stays as it was.
pub view NameField(label: Str, name: Str, on.change: Text) {
  <label class="field">
    {label}
    <input
      maxlength="40"
      value={name}
      on.change={if not value.is_blank() { on.change(value.trim()) }}
    />
  </label>
}
