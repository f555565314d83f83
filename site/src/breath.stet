// Blowing a plan, and playing the show that follows.
import ./cupboard
import ./hand
import ./rules/piece { Piece }
import ./rules/plan { Plan }
import ./rules/show { Show, show_seconds }

// Whose plan is being blown. Only a new piece of the player's own can go on the shelf.
pub table Maker | byline: Str {
  player        | "Your piece"
  shelf         | "Your best piece"
  master        | "The old master's piece"
  friend        | "A friend's piece"
}

pub var maker = Maker.player

// This is none while the player is tying.
pub var show: Show? = none

// The last piece, whose outline stays behind the loop as a guide.
pub var last_try: Piece? = none

pub action blow(plan: Plan, by: Maker = :player) {
  restart if running

  hand.empty()
  Window.scroll_into_view("stage")
  @maker = by
  @show = Show(plan)
  if Window.matches_media("(prefers-reduced-motion: reduce)") { advance(show_seconds) }

  var last_frame = await Window.next_frame()
  while @show is some(playing) and not playing.is_over() {
    now = await Window.next_frame()

    // A hidden tab gets no frames, so a long gap counts as a short one.
    advance(min(now - last_frame, 250.0) / 1000.0)
    last_frame = now
  }
}

fn advance(seconds: F64) {
  was_set = @show?.piece is not none
  if edit @show is some(playing) { playing.advance(seconds) }
  if @maker == :player and not was_set and @show?.piece is some(piece) { cupboard.offer(piece) }
}

pub fn put_down() {
  blow.stop()
  if @show.take()?.piece is some(piece) and @maker == :player { @last_try = piece }
}

pub fn clear_away() {
  put_down()
  @last_try = none
}
