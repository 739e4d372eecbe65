// The bar along the top, for what applies to the whole plan.
import icons { Icon }
import uploads
import widgets/menus

import ../editor
import ../files
import ../towns
import ./fields { NameInput }
import ./help { HelpDialog }
import ./settling { PrintButton }

pub view Masthead() {
  var shows_help = false

  <header>
    <img src="/icon.svg" alt="" width="32" height="32"/>
    <h1>"Sandbag Line Planner"</h1>
    <NameInput
      class="name"
      aria-label="Plan's name"
      name={editor.plan.name}
      on.rename={editor.change(it => it.name = value)}
    />
    <div class="row">
      <menus.Menu class="ghost">
        view label() { <Icon name={icons.file_plus}/>"New" }
        <menus.MenuItem on.click={files.start(towns.empty_shore())}>
          "An empty shore"
        </menus.MenuItem>
        <menus.MenuItem on.click={files.start(towns.saltby())}>"The sample town"</menus.MenuItem>
        for i, earlier in files.earlier_plans key i {
          <menus.MenuItem on.click={files.start(earlier)}>
            "Back to “{earlier.name}”"
          </menus.MenuItem>
        }
      </menus.Menu>
      <uploads.FileButton
        class="ghost"
        accept=".json"
        multiple={false}
        on.files={for file in value { files.open(file) }}
      >
        <Icon name={icons.folder_open}/>"Open"
      </uploads.FileButton>
      <button class="ghost" on.click={files.download()}>
        <Icon name={icons.download}/>"Download"
      </button>
      <PrintButton class="ghost wide-only"><Icon name={icons.printer}/>"Print"</PrintButton>
      <button class="ghost" on.click={@shows_help = true}><Icon name={icons.info}/>"Help"</button>
    </div>
  </header>
  if editor.is_unreadable {
    <p class="alert warning" role="alert">
      "The plan that was saved in this browser couldn't be read, so this is the sample town."
    </p>
  }
  if @shows_help { <HelpDialog on.close={@shows_help = false}/> }
}
