// Blowing a plan, and playing the show that follows.
import ./cupboard
import ./hand
import ./master
import ./rules/credit { Credit, Source }
import ./rules/piece { Piece }
import ./rules/plan { Plan }
import ./rules/show { Show, show_seconds }

// This is none while the player is tying.
pub var show: Show? = none

// Whose piece the show is of.
pub var credit = Credit { source: :loop, maker: :player }

// The last piece, whose outline stays behind the loop as a guide.
pub var last_try: Piece? = none

pub action blow(plan: Plan, from: Source = :loop) {
  restart if running

  hand.forget_gesture_and_choice()
  master.dismiss()
  Window.scroll_into_view("stage")
  @credit = credit_for(plan, from)
  @show = Show(plan)
  if Window.matches_media("(prefers-reduced-motion: reduce)") { advance(show_seconds) }

  var last_frame = await Window.next_frame()
  while @show is some(playing) and not playing.is_over() {
    now = await Window.next_frame()

    // A hidden tab gets no frames, so a long gap counts as a short one.
    advance(min(now - last_frame, 250.0) / 1000.0)
    last_frame = now
  }
}

fn credit_for(plan: Plan, source: Source) -> Credit {
  Credit.of(plan, source, cupboard.kept.work(plan.animal))
}

fn advance(seconds: F64) {
  was_set = @show?.piece is not none
  if edit @show is some(playing) { playing.advance(seconds) }
  if @credit.can_be_shelved() and not was_set and @show?.piece is some(piece) {
    cupboard.offer(piece)

    // Another tab may have borrowed these very marks meanwhile, and then the piece was refused.
    @credit = credit_for(piece.plan, :loop)
  }
}

pub fn put_down() {
  blow.stop()
  if @show.take()?.piece is some(piece) and not @credit.is_watched() { @last_try = piece }
}

pub fn clear_away() {
  put_down()
  @last_try = none
}
