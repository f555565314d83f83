// Starting from someone else's threads, and going back to the player's own.
import icons { Icon }
import widgets/dialog
import widgets/toasts
import ./bench
import ./breath
import ./rules/credit { Source }
import ./rules/plan { Plan }

pub action start_from(plan: Plan, source: Source) {
  skip if running

  // Another tab may set other threads aside while the question is open. A yes is only for these.
  at_risk = bench.work.dropped_by(plan)
  if at_risk is not none {
    is_agreed = await dialog.confirm(
      "Drop your earlier threads?",
      detail: "Only one set can be kept aside, and the threads on your loop would take its place.",
      accept: "Drop them",
      decline: "Keep them",
      is_destructive: true,
    )

    if not is_agreed { return }
  }

  if not bench.borrow(plan, source == :link, at_risk) {
    toasts.show("Another tab changed your threads, so nothing was dropped.", kind: :warning)
  }

  breath.put_down()
  Window.focus("main")
}

// The second half of a double click would take back the first.
fn swap(event: PointerEvent) {
  if event.click_count > 1 { return }
  bench.swap()
  if not bench.work.can_swap() { Window.focus("main") }
}

pub view SwapButton() {
  if bench.work.can_swap() {
    <button class="quiet" on.click={swap(event)}>
      <Icon name={icons.arrow_left_right}/>
      "Swap with my earlier threads"
    </button>
  }
}
