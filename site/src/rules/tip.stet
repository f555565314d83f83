// How the master finds a tip: he blows each change in his head, and picks the best.
import ./change { Change, changes_for, is_all_that_differs }
import ./likeness { Percent }
import ./piece { Piece, blow }
import ./plan { Plan }
import ./work { Work }

// `work` is what he was asked about, `to_beat` is its loop's own figure, and `piece` is what the
// changed loop blows.
pub type Tip {
  pub readonly work: Work,
  pub readonly to_beat: Percent,
  pub readonly change: Change,
  pub readonly piece: Piece,
}
  claim @to_beat == blow(@work.plan).likeness() and identical(@piece, blow(@piece.plan))
  claim @piece.likeness() > @to_beat
  claim is_allowed(Trial { change: @change, plan: @piece.plan }, @work)

// The loop as it is once the tip has been taken. It's none unless the tip is for this work.
pub fn Tip.plan_for(self, work: Work) -> Plan? {
  claim (result is not none) == work.gets_same_tip_as(@work)
  claim if result is some(taken) {
    work.plan == @work.plan
      and taken.animal == work.plan.animal
      and is_all_that_differs(@change, taken.marks, work.plan.marks)
      and not work.is_borrowed(taken)
  }

  // Both of its figures are true, so taking it never makes the piece worse.
  claim if result is some(taken) {
    blow(work.plan).likeness() == @to_beat
      and @to_beat < @piece.likeness()
      and @piece.likeness() == blow(taken).likeness()
  }

  if work.gets_same_tip_as(@work) { @piece.plan } else { none }
}

// A change that he weighs, and the loop that it would leave.
data Trial { change: Change, plan: Plan }

spec fn is_allowed(trial: Trial, work: Work) -> Bool {
  trial.change.made_to(work.plan) == trial.plan and not work.is_borrowed(trial.plan)
}

fn trials_for(work: Work) -> List<Trial> {
  claim every trial in result { is_allowed(trial, work) }

  // He skips only what can't be made, or would leave borrowed marks.
  claim every change in changes_for(work.plan) {
    if change.made_to(work.plan) is some(plan) and not work.is_borrowed(plan) {
      result.has(Trial { change, plan })
    }
  }

  changes_for(work.plan).filter_map(change => {
    plan = try change.made_to(work.plan)
    if work.is_borrowed(plan) { none } else { Trial { change, plan } }
  })
}

// His thinking goes a breath at a time, so that the page can show how far he has got.
pub type Weighing { work: Work, to_beat: Percent, trials: List<Trial>, pieces: List<Piece> }
  claim @to_beat == blow(@work.plan).likeness() and @trials == trials_for(@work)
  claim @pieces.size <= @trials.size
  claim every at, piece in @pieces {
    identical(piece.plan, @trials[at].plan) and identical(piece, blow(@trials[at].plan))
  }

pub fn Weighing.new(work: Work) -> Weighing {
  claim result.work == work

  Weighing { work, to_beat: blow(work.plan).likeness(), trials: trials_for(work), pieces: [] }
}

pub fn Weighing.is_done(self) -> Bool { @pieces.size == @trials.size }

pub fn Weighing.advance(edit self) {
  claim @work == old @work

  if not @is_done() { @pieces.push(blow(@trials[@pieces.size].plan)) }
}

// This counts the breath for the loop as it is.
pub fn Weighing.progress(self) -> Percent {
  claim (result == 100) == @is_done()

  100 * (1 + @pieces.size) / (1 + @trials.size)
}

pub fn Weighing.tip(self) -> Tip? {
  require @is_done()
  claim (result is none) == every trial in @trials { blow(trial.plan).likeness() <= @to_beat }
  claim if result is some(tip) {
    tip.work == @work
      and every trial in @trials { blow(trial.plan).likeness() <= tip.piece.likeness() }
  }

  // Of those that are equal, it's the earliest.
  claim if result is some(tip) {
    any at, trial in @trials {
      trial.change == tip.change and every earlier in 0..at {
        blow(@trials[earlier].plan).likeness() < tip.piece.likeness()
      }
    }
  }

  figures = @pieces.map(piece => piece.likeness())
  highest = try figures.max()
  if highest <= @to_beat { return none }
  at = try figures.find(highest)
  Tip { work: @work, to_beat: @to_beat, change: @trials[at].change, piece: @pieces[at] }
}
