// What the organizer has at the finish: the courses, and what each runner recorded.

// The code on a control's flag.
pub type Control = Int where it >= 0

// The longest time that can be written as HH:MM:SS.
pub const max_seconds = 100 * 3600 - 1
pub type Seconds = Int where 0 <= it <= max_seconds

// The time is by the control's own clock, which may be wrong. It's private so that a claim in
// main.stet can say who reads it.
pub type Punch { pub control: Control, clock: Seconds? }

pub fn Punch.new(control: Control, time_of_day: Seconds? = none) -> Punch {
  Punch { control, clock: time_of_day }
}

pub fn Punch.time_of_day(self) -> Seconds? { @clock }

// `start` is a time of day. `time` runs from the start to the finish, and is none for a runner who
// didn't finish.
pub data Runner { name: Text, start: Seconds? = none, time: Seconds?, punches: List<Punch> }

// The controls that were punched, in their order on the card.
pub fn Runner.codes(self) -> List<Control> { @punches.map(punch => punch.control) }

// A punch from before the start is taken to be left over from an earlier run.
pub fn Runner.is_old(self, punch: Punch) -> Bool {
  claim result == is_before_start(punch, self)

  punch.time_of_day() is some(clock) and @start is some(start) and clock < start
}

// What the claims mean by an old punch. It mustn't call the method, which is checked against it.
pub spec fn is_before_start(punch: Punch, runner: Runner) -> Bool {
  (some(time), some(start)) = (punch.time_of_day(), runner.start) else return false
  time < start
}

pub data Course { name: Text, time_limit: Seconds, controls: List<Control>, runners: List<Runner> }
