// Fields that take a value when it's entered, and turn down one that doesn't fit. A number is tied
// to a draft, since a plain field doesn't tell its handler of text that can't be read. A draft
// reads the same spellings, such as "5,000", and leaves the refusal to its view. settling.stet says
// when an entry is taken.
import editing { Draft }

import ../grid { Height }
import ../limits { Limits }
import ../units { Meters }
import ./settling

// It passes on an entry that's within the limits. Any other is refused as not what's `wanted`, and
// the field is put back. A draft can't be generic, so the caller has that, and ties it to `value`.
// `entered` reads the draft, and `on.show` sets it.
view NumberField(
  label: Str,
  number: Int,
  limits: Limits,
  wanted: Str,
  unit: Str?,
  entered: fn() -> Int?,
  on.show: Int,
  on.accept: Int,
  ...input,
) {
  task follow_the_number {
    restart on number

    on.show(number)
  }

  fn enter() {
    if entered() is some(entry) and limits.has(entry) { return on.accept(entry) }
    on.show(number)
    settling.refuse("{label} must be {wanted}.")
  }

  <label class="field">
    {label}
    <span class="input">
      <input aria-label={label} on.change={enter()} .../>
      if unit is some(symbol) { <span>{symbol}</span> }
    </span>
  </label>
}

// The value, its limits and the change are in centimeters.
pub view MetersField(label: Str, centimeters: Int, limits: Limits, on.change: Int) {
  var draft = Draft.of(Meters.units(centimeters))

  <NumberField
    label={label}
    number={centimeters}
    limits={limits}
    wanted={units.meters_range(limits)}
    unit="m"
    inputmode="decimal"
    value={edit @draft}
    entered={() => @draft.value()?.units}
    on.show={@draft.set(Meters.units(value))}
    on.accept={on.change(value)}
  />
}

pub view HeightField(label: Str, height: Height, on.change: Height) {
  <MetersField
    label={label}
    centimeters={height}
    limits={Limits { low: grid.lowest, high: grid.highest }}
    on.change={on.change(value)}
  />
}

pub view CountField(label: Str, count: Int, limits: Limits, unit: Str? = none, on.change: Int) {
  var draft = Draft.of(count)

  <NumberField
    label={label}
    number={count}
    limits={limits}
    wanted="a whole number from {limits.low.with_commas()} to {limits.high.with_commas()}"
    unit={unit}
    inputmode="numeric"
    value={edit @draft}
    entered={() => @draft.value()}
    on.show={@draft.set(value)}
    on.accept={on.change(value)}
  />
}

// A name that's left blank stays as it was.
pub view NameInput(name: Str, on.rename: Text, ...input) {
  <input
    maxlength="40"
    value={name}
    on.change={if not value.is_blank() { on.rename(value.trim()) }}
    ...
  />
}

pub view NameField(label: Str, name: Str, on.change: Text) {
  <label class="field">{label}<NameInput name={name} on.rename={on.change(value)}/></label>
}
