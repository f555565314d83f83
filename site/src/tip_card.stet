// The button that asks for a tip, and the card with what the master says.
import icons { Icon }
import ./master
import ./rules/change { Adjustment, Change }
import ./rules/lie { hour_of }
import ./rules/plan { Mark, Plan }

live sentence = match master.answer {
  some(:try_this(tip)) =>
    "{wording(tip.change, tip.work.plan)}: from {tip.to_beat}% to {tip.piece.likeness()}%."
  some(:nothing_helps) => "No one small change helps."
  none => if master.ask.running { "The master is thinking…" } else { "" }
}

fn wording(change: Change, plan: Plan) -> Text {
  match change {
    :add(mark) => "{adding(mark)} at {hour_of(mark)} o'clock"
    :adjust(index, how) => adjusting(plan.marks[index], index + 1, how)
  }
}

fn adding(mark: Mark) -> Text {
  :tie(pull) = mark.kind else return "Cool a stretch"
  if mark.is_limb() { "Add a {pull.name} tie" } else { "Add a {pull.name} tie for a waist" }
}

fn adjusting(mark: Mark, number: Int, how: Adjustment) -> Text {
  name = if mark.is_tie() { "thread {number}" } else { "stretch {number}" }
  match how {
    :pull(pull) => "Make {name} {pull.name}"
    :slide(steps) => {
      distance = if steps.abs() == 1 { "one bead" } else { "two beads" }
      "Slide {name} {distance} {if steps > 0 { "clockwise" } else { "counterclockwise" }}"
    }
    :narrow => "Make {name} narrower"
    :widen => "Make {name} wider"
    :remove => if mark.is_tie() { "Cut {name}" } else { "Warm {name}" }
  }
}

// The button that was pressed is about to go, so the focus moves to the one that blows.
fn reply(is_taken: Bool) {
  if is_taken { master.take_tip() } else { master.dismiss() }
  Window.focus("main")
}

pub view AskButton() {
  <button class="quiet" aria-disabled={master.ask.running} on.click={master.ask()}>
    <Icon name={icons.lightbulb}/>
    "Ask for a tip"
  </button>
}

pub view TipCard() {
  // This stays when it's empty, since a screen reader only announces a status that was there
  // before.
  <div id="tip" class={if master.is_speaking { "tip" } else { "sr-only" }} tabindex="-1">
    <p role="status">{@sentence}</p>
    if master.is_speaking {
      <div class="replies">
        if master.ask.running {
          <progress aria-label="Changes weighed" max="100" value={master.progress}></progress>
        }
        if master.offered is not none {
          <button class="take" on.click={reply(true)}>"Try it"</button>
        }
        <button class="quiet" on.click={reply(false)}>"No thanks"</button>
      </div>
    }
  </div>
}
