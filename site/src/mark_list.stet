// The list of ties and cooled stretches, numbered as their tags are.
import icons { Icon }
import widgets/toasts
import ./bench
import ./hand
import ./rules/lie { hour_of }
import ./rules/plan { Mark, Pull, SplitRefusal }
import ./rules/ring { Stretch }

pub view MarkList() {
  <div class="marks" tabindex="-1">
    if bench.plan.is_bare() { <Primer/> }
    <ol aria-label="Threads and cooled stretches">
      // A row keeps the focus while its mark is adjusted. After a cut or a split the rows are new,
      // so the page drops the second half of a double click or tap.
      for index, mark in bench.plan.marks key (index, bench.plan.marks.size) {
        <Row index={index} mark={mark}/>
      }
    </ol>
    if bench.plan.marks.any(mark => mark.is_tie()) {
      <p class="muted">"A tight thread makes a slim limb, and a slack one makes it plump."</p>
    }
  </div>
}

view Primer() {
  <dl>
    <dt>"Tie near the edge"</dt>
    <dd>"The sugar behind the thread blows out into a leg, a neck or a tail."</dd>
    <dt>"Tie across the middle"</dt>
    <dd>"The thread holds the body in, and makes a waist."</dd>
    <dt>"Cool a short stretch"</dt>
    <dd>"Cold sugar can't swell, so a limb curls toward it."</dd>
    <dt>"Then blow"</dt>
    <dd>"The more of the silhouette you match, the better. Try as often as you like."</dd>
  </dl>
}

fn title_of(mark: Mark) -> Str {
  if mark.is_chill() { "Cooled" } else if mark.is_limb() { "Limb" } else { "Waist" }
}

view Row(index: Size, mark: Mark) {
  live number = index + 1
  live is_chosen = hand.chosen == index

  <li class.chosen={@is_chosen}>
    <button
      class="plain tag"
      class.cold={mark.is_chill()}
      aria-label="Adjust {@number}"
      aria-pressed={@is_chosen}
      on.click={hand.choose(if @is_chosen { none } else { index })}
    >
      "{@number}"
    </button>
    <span class="name">{title_of(mark)} <small>" {hour_of(mark)} o'clock"</small></span>
    if mark.kind is :tie(chosen) {
      <div class="segmented" role="group" aria-label="Pull of thread {@number}">
        for pull in Pull.all {
          <button
            class="small"
            aria-pressed={pull == chosen}
            on.click={bench.set_pull(index, pull)}
          >
            {pull.title}
          </button>
        }
      </div>
    }
    <button
      class="ghost icon small remove"
      aria-label={if mark.is_tie() { "Cut thread {@number}" } else { "Warm stretch {@number}" }}
      on.click={bench.remove(index)}
    >
      <Icon name={if mark.is_tie() { icons.scissors } else { icons.flame }}/>
    </button>
    if @is_chosen { <Nudges index={index} stretch={mark.stretch}/> }
    if @is_chosen and mark.is_limb() {
      <button id="split" class="small split" on.click={split(index, event)}>"Split in two"</button>
    }
  </li>
}

// These move a mark by one bead, which is finer than a finger can.
view Nudges(index: Size, stretch: Stretch) {
  <div class="nudges">
    <button
      class="small"
      aria-label="Slide counterclockwise"
      on.click={bench.move(index, stretch.slid(-1))}
    >
      <Icon name={icons.rotate_ccw}/>
    </button>
    <button
      class="small"
      aria-label="Slide clockwise"
      on.click={bench.move(index, stretch.slid(1))}
    >
      <Icon name={icons.rotate_cw}/>
    </button>
    <button class="small" on.click={bench.move(index, stretch.narrower())}>"Narrower"</button>
    <button class="small" on.click={bench.move(index, stretch.wider())}>"Wider"</button>
  </div>
}

// A refusal is a toast, since on a phone the caption can be a long way above this button.
fn split(index: Size, event: PointerEvent) {
  if event.click_count > 1 { return }
  bench.split(index) catch refusal { return toasts.show(reason_for(refusal), kind: :warning) }

  // The row is new, and so is its button.
  Window.focus("split")
}

fn reason_for(refusal: SplitRefusal) -> Text {
  match refusal {
    :too_narrow => "That limb is too narrow to split."
    :out_of_ties =>
      "All {bench.plan.animal.ties_allowed} threads are tied. Cut one, to split that limb."
    :half_is_tied => "Half of that limb is already tied. Move that thread, or cut it."
  }
}
