// Blowing a plan, and playing the show that follows.
import ./cupboard
import ./hand
import ./master
import ./rules/piece { Piece }
import ./rules/plan { Plan }
import ./rules/show { Show, show_seconds }
import ./rules/work { Maker }

pub var maker = Maker.player

// Whether the plan came from the loop, where it may be a borrowed one, or is only being watched.
pub var is_from_loop = true

// This is none while the player is tying.
pub var show: Show? = none

// The last piece, whose outline stays behind the loop as a guide.
pub var last_try: Piece? = none

pub action blow(plan: Plan, by: Maker = :player) {
  restart if running

  hand.empty()
  master.dismiss()
  Window.scroll_into_view("stage")
  @is_from_loop = by == :player
  @maker = if @is_from_loop { cupboard.maker_of(plan) } else { by }
  @show = Show(plan)
  if Window.matches_media("(prefers-reduced-motion: reduce)") { advance(show_seconds) }

  var last_frame = await Window.next_frame()
  while @show is some(playing) and not playing.is_over() {
    now = await Window.next_frame()

    // A hidden tab gets no frames, so a long gap counts as a short one.
    advance(min(now - last_frame, 250.0) / 1000.0)
    last_frame = now
  }
}

fn advance(seconds: F64) {
  was_set = @show?.piece is not none
  if edit @show is some(playing) { playing.advance(seconds) }
  if @maker == :player and not was_set and @show?.piece is some(piece) {
    cupboard.offer(piece)

    // Another tab may have borrowed these very marks meanwhile, and then the piece was refused.
    @maker = cupboard.maker_of(piece.plan)
  }
}

pub fn put_down() {
  blow.stop()
  if @show.take()?.piece is some(piece) and @is_from_loop { @last_try = piece }
}

pub fn clear_away() {
  put_down()
  @last_try = none
}
