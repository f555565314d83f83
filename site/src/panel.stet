// The side panel, which has the tools before a breath and the verdict after it.
import icons { Icon }
import ./bench
import ./breath
import ./tools { Tools }
import ./verdict { Verdict }

live is_swelling = breath.show is some(show) and show.piece is none

fn press_main_button() {
  if @is_swelling { return }
  if breath.show is none { breath.blow(bench.plan) } else { breath.put_down() }
}

pub view Panel() {
  <aside class="panel">
    if breath.show is none { <Tools/> }
    if @is_swelling { <p class="swelling">"Pffff…"</p> }
    if breath.show?.piece is some(piece) { <Verdict piece={piece}/> }

    // This stays one button throughout, so that it keeps the focus.
    <button class="primary main" aria-disabled={@is_swelling} on.click={press_main_button()}>
      if breath.show is none or @is_swelling {
        <Icon name={icons.wind}/>
        "Blow"
      } else {
        <Icon name={icons.spool}/>
        "Back to my threads"
      }
    </button>
  </aside>
}
