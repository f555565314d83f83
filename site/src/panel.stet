// The side panel, which has the tools before a breath and the verdict after it.
import icons { Icon }
import ./bench
import ./borrowing
import ./breath
import ./cupboard
import ./master
import ./rules/credit { Source }
import ./rules/plan { Plan }
import ./rules/recipe
import ./sharing { Sharing }
import ./tip_card { AskButton }
import ./tools { Tools }
import ./verdict { Verdict }

live is_swelling = breath.show is some(show) and show.piece is none

// The second half of a double click would take back the first.
fn press_main_button(event: PointerEvent) {
  if @is_swelling or event.click_count > 1 { return }
  if breath.show is none { breath.blow(bench.plan) } else { breath.put_down() }
}

// The button that was pressed is about to go, so the focus moves to the one that stays.
fn watch(plan: Plan, source: Source) {
  Window.focus("main")
  breath.blow(plan, from: source)
}

pub view Panel() {
  <aside class="panel">
    if breath.show is none {
      <Tools/>
      <Examples/>
    }
    if @is_swelling { <p class="swelling">"Pffff…"</p> }
    if breath.show is some(show) and show.piece is some(piece) {
      <Verdict piece={piece} credit={breath.credit}/>
      <Sharing show={show}/>
      if breath.credit.is_watched() {
        <button class="quiet" on.click={borrowing.start_from(piece.plan, breath.credit.source)}>
          "Start from these threads"
        </button>
      }
    }
    if master.can_be_asked { <AskButton/> }

    // This stays one button throughout, so that it keeps the focus.
    <button
      id="main"
      class="primary main"
      aria-disabled={@is_swelling}
      on.click={press_main_button(event)}
    >
      if breath.show is none or @is_swelling {
        <Icon name={icons.wind}/>
        "Blow"
      } else {
        <Icon name={icons.spool}/>
        "Back to my threads"
      }
    </button>
  </aside>
}

view Examples() {
  live animal = bench.plan.animal

  <div class="pair">
    <button class="quiet" on.click={watch(recipe.masters(@animal), :master)}>
      <Icon name={icons.eye}/>
      "Watch the master"
    </button>
    if cupboard.kept.best(@animal) is some(best)
        and recipe.parse(@animal, best.recipe) is some(plan) {
      <button class="quiet" on.click={watch(plan, :shelf)}>
        <Icon name={icons.star}/>
        "My best, {best.likeness}%"
      </button>
    }
  </div>
}
