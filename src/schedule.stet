// When each stage of a round begins, and what a right guess is worth as time passes.
//
// Frame 0 comes before the sponge has moved, and the stages share the frames after it.
import ./regions { Stage }

pub type Frame = Size
pub type FrameRate = Int where 1 <= it <= 1000  // Times are written to the millisecond.
pub type Prize = Int where 1 <= it <= 1_000_000_000

pub type Schedule {
  pub readonly starts: List<Frame>,  // the first frame of each stage, which is its release time
  pub readonly last_frame: Frame,
  // The stage in which the wiping begins. Only the releases after that cost any points.
  pub readonly first_wiping: Stage,
}
  claim @first_wiping < @starts.size and @starts[0] == 1
  claim every start in @starts { 1 <= start <= @last_frame }
  claim every early in 0..@starts.size {
    every late in early + 1..@starts.size { @starts[early] < @starts[late] }
  }

// Shares the frames among stages that take these numbers of ticks. Half of the time goes by the
// work, so that the hand keeps a similar pace, and half evenly, so that a small region still leaves
// time to guess. A stage with nothing to wipe gets one frame.
pub fn Schedule.new(ticks: [Size], last_frame: Frame) -> Schedule {
  require 1 <= ticks.size <= last_frame
  claim result.starts.size == ticks.size and result.last_frame == last_frame
  claim every stage in 0..result.first_wiping { ticks[stage] == 0 }
  claim result.first_wiping == ticks.size - 1 or ticks[result.first_wiping] > 0
  claim if ticks.size > 1 and ticks[0] == 0 { result.starts[1] == 2 }

  average = ticks.sum() / ticks.size
  weights: List<Size> = ticks.map(work => if work == 0 { 0 } else { work + average })
  var starts = List<Frame>()
  var start = 1
  var spare = last_frame - ticks.size
  var weight_left = weights.sum()
  for stage, weight in weights {
    invariant weight_left == weights[stage..].sum() and starts.size == stage
    invariant spare >= 0 and start + spare + (ticks.size - stage) == last_frame + 1

    invariant if stage == 0 { start == 1 } else { starts[0] == 1 }
    invariant if stage > 0 and ticks[0] == 0 { (starts.get(1) else start) == 2 }
    invariant every early in 0..stage {
      starts[early] < start and every late in early + 1..stage { starts[early] < starts[late] }
    }

    starts.push(start)
    share = if weight == 0 { 0 } else { spare * weight / weight_left }
    start += 1 + share
    spare -= share
    weight_left -= weight
  }

  var first_wiping = 0
  while first_wiping + 1 < ticks.size and ticks[first_wiping] == 0 { first_wiping += 1 }
  Schedule { starts, last_frame, first_wiping }
}

pub fn Schedule.stage_at(self, frame: Frame) -> Stage {
  claim result < @starts.size
  claim every stage in 1..@starts.size { (result >= stage) == (frame >= @starts[stage]) }

  var stage = 0
  while stage + 1 < @starts.size and @starts[stage + 1] <= frame { stage += 1 }
  stage
}

pub spec fn Schedule.ends_a_stage(self, frame: Int) -> Bool {
  frame == @last_frame or any stage in 1..@starts.size { @starts[stage] == frame + 1 }
}

// Returns how many of its stage's ticks have passed by this frame. By its last, they all have.
pub fn Schedule.ticks_by(self, frame: Frame, stage_ticks: Size) -> Size {
  require frame <= @last_frame
  claim result <= stage_ticks
  claim if @ends_a_stage(frame) { result == stage_ticks }

  stage = @stage_at(frame)
  end = @starts.get(stage + 1) else (@last_frame + 1)
  stage_ticks * (frame + 1 - @starts[stage]) / (end - @starts[stage])
}

// From this frame until the next step's, a right guess earns these points.
pub data Step { frame: Frame, points: Int }

// What a guesser who reads these steps is owed for a right guess in this frame.
pub spec fn earned(steps: [Step], frame: Int) -> Int {
  last = steps.last() else return 0
  if last.frame <= frame { last.points } else { earned(steps[..steps.size - 1], frame) }
}

pub spec fn are_falling(steps: [Step]) -> Bool {
  every at in 1..steps.size {
    steps[at].frame > steps[at - 1].frame and steps[at].points < steps[at - 1].points
  }
}

pub proof fn waiting_never_earns_more(steps: [Step], early: Int, late: Int) {
  require are_falling(steps), steps.size > 0, steps[0].frame <= early <= late
  claim earned(steps, late) <= earned(steps, early)

  if steps.size > 1 {
    waiting_never_earns_more(steps[..steps.size - 1], early, late)
  }
}

// Until the wiping begins, a step comes on a whole second, and only time has cost it any points.
pub spec fn Schedule.spares_early_guesses(self, step: Step, rate: FrameRate, prize: Prize) -> Bool {
  step.frame > @starts[@first_wiping] or (step.frame % rate == 0 and @is_by_time(step, prize))
}

spec fn Schedule.is_by_time(self, step: Step, prize: Prize) -> Bool {
  for_time = if @first_wiping == @starts.size - 1 { prize } else { prize - prize / 2 }
  (prize - step.points) * @last_frame <= for_time * step.frame
}

// The releases that cost points, which is all but one that comes before any wiping.
pub fn Schedule.costly_releases(self) -> [Frame] { @starts[@first_wiping + 1..] }

// The points are looked at again each second and at each release that costs any, and listed if
// they've fallen. They drop to 0 at `clean_frame`.
pub fn Schedule.steps(self, rate: FrameRate, prize: Prize, clean_frame: Frame) -> List<Step> {
  require 1 <= clean_frame <= @last_frame
  claim result.size >= 2
  claim result[0] == Step { frame: 0, points: prize }
  claim result[result.size - 1] == Step { frame: clean_frame, points: 0 }
  claim are_falling(result)
  claim every frame: Frame {
    if frame < clean_frame { earned(result, frame) >= 1 } else { earned(result, frame) == 0 }
  }

  claim every frame in 0..clean_frame { earned(result, frame) == @worth_in(frame, rate, prize) }
  claim every step in result { step.points == 0 or @spares_early_guesses(step, rate, prize) }

  var steps: List<Step> = [Step { frame: 0, points: prize }]
  for frame in 1..clean_frame {
    invariant steps.size > 0 and steps[steps.size - 1].frame < frame
    invariant every past in 0..frame { earned(steps, past) == @worth_in(past, rate, prize) }

    proof looks_come_each_second_and_release(self, frame, rate)
    proof worth_never_rises(self, @last_look(frame - 1, rate), frame, prize)
    if frame % rate != 0 and not @costly_releases().has(frame) { continue }
    points = @points_at(frame, prize)
    if points < steps[steps.size - 1].points { steps.push(Step { frame, points }) }
  }

  steps.push(Step { frame: clean_frame, points: 0 })
  steps
}

// What the steps give for a frame that has grout, without listing them all.
pub fn Schedule.points_in(self, frame: Frame, rate: FrameRate, prize: Prize) -> Int {
  require frame < @last_frame
  claim result >= 1 and result == @worth_in(frame, rate, prize)

  @points_at(@last_look(frame, rate), prize)
}

// The latest frame so far at which the points were looked at.
fn Schedule.last_look(self, frame: Frame, rate: FrameRate) -> Frame {
  stage = @stage_at(frame)
  max(frame - frame % rate, if stage > @first_wiping { @starts[stage] } else { 0 })
}

// These are `points_in` and `points_at` in arithmetic that can't overflow.
pub spec fn Schedule.worth_in(self, frame: Frame, rate: FrameRate, prize: Prize) -> Int {
  @worth_at(@last_look(frame, rate), prize)
}

spec fn Schedule.worth_at(self, frame: Frame, prize: Prize) -> Int {
  ranks = @starts.size - 1 - @first_wiping
  hidden = @starts.size - 1 - max(@stage_at(frame), @first_wiping)
  for_ranks = if ranks == 0 { 0 } else { prize / 2 }
  for_hidden = if ranks == 0 { 0 } else { for_ranks * hidden / ranks }
  for_hidden + ((prize - for_ranks) * (@last_frame - frame)).ceil_div(@last_frame)
}

proof fn worth_never_rises(schedule: Schedule, early: Frame, late: Frame, prize: Prize) {
  require early <= late < schedule.last_frame
  claim schedule.worth_at(late, prize) <= schedule.worth_at(early, prize)
}

proof fn looks_come_each_second_and_release(schedule: Schedule, frame: Frame, rate: FrameRate) {
  require frame >= 1
  claim schedule.last_look(frame - 1, rate) < frame
  claim schedule.last_look(frame, rate)
    == if frame % rate == 0 or schedule.costly_releases().has(frame) {
      frame
    } else {
      schedule.last_look(frame - 1, rate)
    }
}

// Half of the prize drains away with time, and half is lost in equal parts at the releases that
// come after the wiping has begun.
fn Schedule.points_at(self, frame: Frame, prize: Prize) -> Int {
  require frame < @last_frame
  claim result >= 1 and result == @worth_at(frame, prize)
  claim if frame <= @starts[@first_wiping] { @is_by_time(Step { frame, points: result }, prize) }

  ranks = @starts.size - 1 - @first_wiping
  hidden = @starts.size - 1 - max(@stage_at(frame), @first_wiping)
  for_ranks = if ranks == 0 { 0 } else { prize / 2 }
  for_hidden = if ranks == 0 { 0 } else { for_ranks * hidden / ranks }
  for_hidden + ((prize - for_ranks) * (@last_frame - frame)).ceil_div(@last_frame)
}
