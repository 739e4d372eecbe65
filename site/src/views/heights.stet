// The dialog for entering ground heights as a table.
import browser
import editing { Draft }
import uploads
import widgets/dialog

import ../editor
import ../grid { columns, rows }
import ../relief { Table }
import ../sandbags { SquareWidth, width_limits }
import ../survey
import ../units { Meters }

const example = "For example:\n4.0  3.5  3.2  3.6  4.2\n3.1  1.4  1.2  1.5  3.0\n2.6  1.3  1.1  1.3  2.4\n-1   -1   -1   -1   -1"

// The dialog shows one of these at a time.
type Problem = bad_width | bad_table(survey.Problem) | not_text

fn Problem.advice(self) -> Text {
  match self {
    :bad_width => "A square must be {units.meters_range(width_limits)} wide."
    :bad_table(problem) => problem.advice()
    :not_text => "That file isn't text."
  }
}

// A table can take a long time to type, so it outlasts a dialog that's closed by Escape.
var text = ""

pub view HeightsDialog(on.close) {
  var square_width = Draft.of(Meters.units(editor.plan.square_width))
  var problem: Problem? = none
  live usable_width = SquareWidth.of(@square_width.value()?.units else 0)
  live readable_table: Table? = survey.read_table(@text) catch _ { none }

  fn check_width() {
    if @usable_width is none {
      @problem = :bad_width
    } else if @problem == :bad_width {
      @problem = none
    }
  }

  fn apply() {
    width = @usable_width else return check_width()

    ground = if @text.is_blank() {
      editor.plan.ground
    } else {
      survey.read(@text) catch found {
        @problem = :bad_table(found)
        return
      }
    }

    editor.change(it => (it.ground, it.square_width) = (ground, width))
    clear_and_close()
  }

  fn clear_and_close() {
    @text = ""
    on.close()
  }

  action load(file: File) {
    restart if running

    @problem = none
    if await Files.read_text(file) is some(read) { @text = read } else { @problem = :not_text }
  }

  <dialog.AlertDialog aria-labelledby="heights-title" on.close={on.close()}>
    <form on.submit={apply()}>
      <h2 id="heights-title">"Enter ground heights"</h2>
      <p class="muted">
        "Type or paste rows of heights in meters above normal sea level, with north at the top. A few will do, since they're stretched over the map's {columns} by {rows} squares. The sea is wherever the map's edge is at 0 or below."
      </p>
      <label>
        "Heights"
        <textarea
          aria-label="Heights"
          autofocus
          wrap="off"
          spellcheck="false"
          placeholder={example}
          value={edit @text}
        ></textarea>
        <small>"Leave this blank to keep the present ground."</small>
      </label>
      <div class="row">
        <uploads.FileButton
          class="small"
          accept=".csv,.tsv,.txt"
          multiple={false}
          on.files={for file in value { load(file) }}
        >
          "Load a CSV file"
        </uploads.FileButton>
        <button type="button" class="small" on.click={@text = survey.write(editor.plan.ground)}>
          "Fill in the present heights"
        </button>
      </div>
      <label>
        "Width of a square, in meters"
        <input inputmode="decimal" value={edit @square_width} on.change={check_width()}/>
      </label>
      <div class="spacing" role="status">
        if @readable_table is some(table) {
          <SpacingNote table={table} square_width={@usable_width}/>
        }
      </div>
      if @problem is some(problem) {
        <p class="alert danger" role="alert">{problem.advice()}</p>
      }
      <footer>
        <button type="button" on.click={clear_and_close()}>"Cancel"</button>
        <button class="primary">"Apply"</button>
      </footer>
    </form>
  </dialog.AlertDialog>
}

view SpacingNote(table: Table, square_width: SquareWidth?) {
  if square_width is some(width) {
    spacing = table.spacing(width)
    <p>
      "The entries will be {units.meters(spacing.west_to_east)} apart from west to east, and {units.meters(spacing.north_to_south)} from north to south."
    </p>
  }
  if table.is_uneven() {
    <p class="alert warning">
      "The spacing differs by more than 5% between the two ways. If your survey is spaced equally both ways, lengths and bags will be wrong."
    </p>
  }
}
