// Asking the master for a tip. He thinks in a worker, so that the page goes on answering.
import browser
import worker
import widgets/toasts
import ./bench
import ./breath
import ./hand
import ./rules/likeness { Percent }
import ./rules/tip { Tip, Weighing }
import ./rules/work { Work }

pub type Answer = try_this(Tip) | nothing_helps

var asked_about: Work? = none
pub var progress: Percent = 0
pub var answer: Answer? = none

pub live can_be_asked =
  breath.show is none or (not breath.credit.is_watched() and breath.show?.piece is not none)

pub live is_speaking = ask.running or @answer is not none
pub live offered: Tip? = if @answer is some(:try_this(tip)) { tip } else { none }

pub action ask() {
  skip if running

  breath.put_down()
  hand.forget_gesture_and_choice()
  work = copy bench.work
  @asked_about = work
  @answer = none
  @progress = 0
  await show_loop()

  // Either way, his buttons are then the next stop for Tab.
  if document.active_element?.id != "stage" { Window.focus("tip") }

  var weighing = await worker.keep(() => Weighing(work))
    else return toasts.show("The master couldn't be reached. Reload, and ask again.", kind: :error)

  while @progress < 100 {
    @progress = await weighing.run((edit it) => {
      it.advance()
      it.progress()
    })
  }

  found = await weighing.run(it => it.tip())
  if hand.grip is none { await show_loop() }
  @answer = if found is some(tip) { :try_this(tip) } else { :nothing_helps }
}

// On a phone, the button that asks is a long way below the loop.
fn show_loop() {
  await next_draw()
  document.element("canvas#stage").scroll_into_view(block: :center)
}

pub fn take_tip() {
  tip = @offered else return
  changed = tip.plan_for(bench.work) else return
  match tip.change {
    :add(_) | :adjust(_, :remove) => bench.adopt(changed, choice: :dropped)
    :adjust(_, _) => bench.adopt(changed, choice: :kept)
  }
}

pub fn dismiss() {
  ask.stop()
  @asked_about = none
  @answer = none
}

// The bench calls this at each change, so one that's undone at once still sends him away.
pub fn notice(work: Work) {
  if @asked_about is some(asked) and not work.gets_same_tip_as(asked) { dismiss() }
}
