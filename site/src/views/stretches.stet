// The work order: what to build along each stretch.
import fields
import extra/data_table { column }

import ../editor
import ../estimate { Stretch }
import ../results
import ../sandbags
import ../units
import ./wording { spares_remark }

data Row {
  name: Text,
  line: Size,
  position: Size,
  length: Int,
  height: Int,
  base: Int,
  bags: Int,
  warning: Text,
}

Row is fields.Fields

fn row_for(stretch: Stretch) -> Row {
  Row {
    name: stretch.place.name(),
    line: stretch.place.line,
    position: stretch.place.position,
    length: stretch.length,
    height: stretch.height(),
    base: stretch.tallest,
    bags: stretch.bags,
    warning: warnings(stretch).join(". "),
  }
}

fn warnings(stretch: Stretch) -> List<Text> {
  var found = List<Text>()
  if stretch.is_too_tall() {
    found.push(
      "Not trusted above {units.meters(sandbags.trusted_courses * sandbags.course_height)}"
    )
  }

  squares = stretch.place.span.squares()
  for building in editor.plan.buildings {
    if squares.any(square => building.area.covers(square)) {
      found.push("Runs through {building.name}")
    }
  }

  if results.loose_ends.any(
    end => end.cause == :round_line(stretch.place.line, end.at) and squares.has(end.at)
  ) {
    found.push("Water gets round its end")
  }

  found
}

pub view Stretches() {
  live columns = [
    column("name", "Stretch", width: 90),
    column("length", "Length", width: 100),
    column("height", "Tallest", width: 100),
    column("base", "Widest base", width: 130),
    column("bags", "Bags", width: 120),
    column("warning", "Watch for", sortable: false, cell_class: "wrap"),
  ]
  live table = data_table.table(
    results.estimate.stretches.map(stretch => row_for(stretch)),
    row => row.name,
    @columns,
    is_paged: false,
  )

  <section class="card stack" aria-labelledby="stretches-title">
    <header>
      <h2 id="stretches-title">"Stretches"</h2>
      <div>
        <strong class="total">"Total: {units.bags(results.estimate.bags)}"</strong>
        if spares_remark(editor.plan.supplies) is some(remark) {
          <small class="muted">{remark}</small>
        }
      </div>
    </header>
    <data_table.Table
      class.screen-only={results.estimate.stretches.is_empty()}
      table={@table}
      label="Stretches"
      empty="There are no sandbags yet. Drag across the map to lay some."
    >
      view cell(row, field) {
        match field {
          "name" => <button
            class="link"
            aria-current={editor.selected == :stretch(row.line, row.position)}
            on.click={editor.select(:stretch(row.line, row.position))}
          >
            {row.name}
          </button>
          "length" => "{units.distance(row.length)}"
          "height" => "{units.meters(row.height)}"
          "base" => "{units.bags(row.base)}"
          "bags" => <strong>{row.bags.with_commas()}</strong>
          else => <span class="danger">{row.warning}</span>
        }
      }
    </data_table.Table>
  </section>
}
