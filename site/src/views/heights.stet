// The dialog for entering ground heights as a table.
import browser
import editing { Draft }
import uploads
import widgets/dialog

import ../editor
import ../grid { columns, rows }
import ../sandbags { SquareWidth }
import ../survey
import ../units { Meters }

const example = "For example:\n4.0  3.5  3.2  3.6  4.2\n3.1  1.4  1.2  1.5  3.0\n2.6  1.3  1.1  1.3  2.4\n-1   -1   -1   -1   -1"

// A table can take a long time to type, so it outlasts a dialog that's closed by Escape.
var text = ""

pub view HeightsDialog(on.close) {
  var square_width = Draft.of(Meters.units(editor.plan.square_width))
  var problem = ""

  fn apply() {
    width = SquareWidth.of(@square_width.value()?.units else 0) else {
      @problem = "A square must be from 0.50 m to 20.00 m wide."
      return
    }

    ground = if @text.is_blank() {
      editor.plan.ground
    } else {
      survey.read(@text) catch found {
        @problem = found.advice()
        return
      }
    }

    editor.change(it => (it.ground, it.square_width) = (ground, width))
    clear_and_close()
  }

  fn clear_and_close() {
    @text = ""
    on.close()
  }

  action load(file: File) {
    restart if running

    @problem = ""
    if await Files.read_text(file) is some(read) {
      @text = read
    } else {
      @problem = "That file isn't text."
    }
  }

  <dialog.AlertDialog aria-labelledby="heights-title" on.close={on.close()}>
    <form on.submit={apply()}>
      <h2 id="heights-title">"Enter ground heights"</h2>
      <p class="muted">
        "Type or paste rows of heights in meters above normal sea level, with north at the top. A few will do, since they're stretched over the map's {columns} by {rows} squares. The sea is wherever the map's edge is at 0 or below."
      </p>
      <label>
        "Heights"
        <textarea
          aria-label="Heights"
          autofocus
          wrap="off"
          spellcheck="false"
          placeholder={example}
          value={edit @text}
        ></textarea>
        <small>"Leave this blank to keep the present ground."</small>
      </label>
      <div class="row">
        <uploads.FileButton
          class="small"
          accept=".csv,.tsv,.txt"
          multiple={false}
          on.files={for file in value { load(file) }}
        >
          "Load a CSV file"
        </uploads.FileButton>
        <button type="button" class="small" on.click={@text = survey.write(editor.plan.ground)}>
          "Fill in the present heights"
        </button>
      </div>
      <label>
        "Width of a square, in meters"<input inputmode="decimal" value={edit @square_width}/>
      </label>
      if not @problem.is_empty() { <p class="alert danger" role="alert">{@problem}</p> }
      <footer>
        <button type="button" on.click={clear_and_close()}>"Cancel"</button>
        <button class="primary">"Apply"</button>
      </footer>
    </form>
  </dialog.AlertDialog>
}
