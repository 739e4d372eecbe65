// A card that lists what's been found on the map, by the numbers that mark it there.
import ../editor

pub view Findings(title: Str, title_id: Literal, children: view(), ...ol) {
  <section class="card stack" aria-labelledby={title_id}>
    <h2 id={title_id}>{title}</h2>
    <ol class="findings" tabindex="-1" ...>children()</ol>
  </section>
}

// Its children are its number, in the shape of its mark. If a drain is the cause, it offers a plug.
pub view Finding(heading: Str, detail: Str, drain: Size?, children: view()) {
  <li>
    children()
    <div><strong>{heading}</strong><small class="muted">{detail}</small></div>
    if drain is some(index) {
      <button
        class="small screen-only"
        aria-label="Plug {editor.plan.drains[index].name}"
        on.click={editor.change(it => it.drains[index].is_plugged = true)}
      >
        "Plug it"
      </button>
    }
  </li>
}
