// A run that can also go backward, by replaying from a saved frame. Saved frames thin out as they
// get older, so a program that never ends can be left playing on a computer with little memory.
import ./program { Program }
import ./run { Run }

pub type Timeline {
  pub readonly current: Run,
  saved: List<Run> = [],    // Some earlier frames, in order. Past the start, frame 0 is always one.
  last_frame: Int? = none,  // Known once a step past it has been tried.
  pub readonly start: ProofOnly<Run>,
}
  // The same seed gives the same frames, however they're stepped through.
  claim @current.comes_from(@start) and @current.seed == @start.seed
  claim every run in @saved {
    run.comes_from(@start) and run.seed == @start.seed and run.frame < @current.frame
  }
  claim every j in 0..@saved.size, i in 0..j { @saved[i].frame < @saved[j].frame }
  claim @current.frame == 0 or any run in @saved { run.frame == 0 }
  // It only says that it's finished when there's no next frame.
  claim if @last_frame is some(last) { last >= 0 and @start.later(last + 1) is none }
  claim every method { identical(@start, old @start) }

pub fn Timeline.new(program: Program, seed: Int) -> Timeline {
  claim identical(result.start, Run(program, seed)) and result.current.frame == 0

  start = Run(program, seed)
  Timeline { start: proof_only(start), current: start }
}

pub fn Timeline.is_finished(self) -> Bool { @last_frame == @current.frame }

pub fn Timeline.forward(edit self) {
  // It moves on by one frame, unless there's none.
  claim if @start.later(old @current.frame + 1) is none {
    @current.frame == old @current.frame and @is_finished()
  } else {
    @current.frame == old @current.frame + 1
  }

  if @is_finished() { return }

  next = @current.next() else {
    @last_frame = @current.frame
    return
  }

  now = next.frame
  @saved.push(replace(edit @current, next))
  @saved.retain(run => is_worth_keeping(run.frame, now))
}

pub fn Timeline.back(edit self) {
  claim @current.frame == max(old @current.frame - 1, 0)

  target = @current.frame - 1
  @current = @saved.pop() else return
  for frame in @current.frame..target {
    proof has_no_gaps(@start, frame + 1, target + 1)
    @forward()
  }
}

proof fn has_no_gaps(start: Run, earlier: Int, later: Int) {
  require earlier <= later and start.later(later) is not none
  claim start.later(earlier) is not none
}

// A frame lasts in proportion to the largest power of two that divides its number.
fn is_worth_keeping(frame: Int, now: Int) -> Bool {
  frame == 0 or (now - frame) / 4 < (frame & -frame)
}
