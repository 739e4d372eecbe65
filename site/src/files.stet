// Opens and downloads whole plans.
import browser
import json
import storage
import widgets/toasts

import ./editor
import ./plan { Plan }
import ./shelf { Shelf }
import ./suggesting
import ./towns

live shelf = storage.slot("earlier plans", Shelf {})
pub live earlier_plans = @shelf.value.plans

pub fn start(plan: Plan) {
  editor.let_go()
  suggesting.dismiss()  // Even if the new plan is the same as the old.
  replaced = copy editor.plan
  if not [plan, towns.saltby(), towns.empty_shore()].has(replaced) {
    @shelf.change(it => it.put(replaced))
  }

  editor.change(it => it = plan)
  toasts.show("Opened “{plan.name}”. Undo brings back the plan that you had.")
}

pub action open(file: File) {
  queue if running

  text = await Files.read_text(file) else ""
  if json.try_decode<Plan>(text) is some(plan) { return start(plan) }
  toasts.show("That file isn't a plan that was saved from this page.", kind: :error)
}

pub fn download() {
  Files.download(File([json.encode(editor.plan)], "{editor.plan.name}.json"))
}
