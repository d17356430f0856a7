// A run that can also go backward, by replaying from a saved frame. Saved frames thin out as they
// get older, so a program that never ends can be left playing on a computer with little memory.
import ./program { Program }
import ./run { Run }

pub type Timeline {
  pub readonly current: Run,
  saved: List<Run> = [],    // Some earlier frames, in order. Past the start, frame 0 is always one.
  last_frame: Int? = none,  // Known once a step past it has been tried.
}

pub fn Timeline.new(program: Program, seed: Int) -> Timeline {
  Timeline { current: Run(program, seed) }
}

pub fn Timeline.is_finished(self) -> Bool { @last_frame == @current.frame }

pub fn Timeline.forward(edit self) {
  if @is_finished() { return }

  previous = @current
  if not @current.advance() {
    @last_frame = @current.frame
    return
  }

  now = @current.frame
  @saved.push(previous)
  @saved.retain(run => is_worth_keeping(run.frame, now))
}

pub fn Timeline.back(edit self) {
  target = @current.frame - 1
  @current = @saved.pop() else return
  for _ in @current.frame..target { @forward() }
}

// A frame lasts in proportion to the largest power of two that divides its number.
fn is_worth_keeping(frame: Int, now: Int) -> Bool {
  frame == 0 or (now - frame) / 4 < (frame & -frame)
}
