// The search for a suggestion, and its answer until that's accepted or dropped.
import worker

import ./advice { Advice, Mode, advise }
import ./editor
import ./plan { Plan }

// The advice, and the plan that it's about.
pub data Reply { asked: Plan, advice: Advice }

pub var reply: Reply? = none

// It's false while a drag or the slider is trying something else.
pub live is_current = @reply is some(reply) and reply.asked == editor.plan

pub action ask(mode: Mode) {
  restart if running

  @reply = none
  asked = copy editor.saved_plan

  // A worker can't be loaded if the network has gone down since the page was.
  advice = await worker.run(() => advise(asked, mode)) else advise(asked, mode)
  @reply = Reply { asked, advice }
}

pub fn dismiss() {
  ask.stop()
  @reply = none
}

task drop_at_any_change {
  restart on editor.saved_plan

  dismiss()
}

pub fn accept() {
  some(:suggested(suggestion, _)) = @reply.take()?.advice.answer else return
  editor.let_go()
  editor.change(it => it = suggestion.plan)
}
