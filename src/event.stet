// What the organizer has at the finish: the courses, and what each runner recorded.

// The code on a control's flag.
pub type Control = Int where it >= 0

// The longest time that can be written as HH:MM:SS.
pub const max_seconds = 100 * 3600 - 1
pub type Seconds = Int where 0 <= it <= max_seconds

// `time_of_day` is by the control's own clock, which may be wrong. The results mustn't depend on
// it.
pub data Punch { control: Control, time_of_day: Seconds? = none }

// `start` is a time of day. `time` runs from the start to the finish, and is none for a runner who
// didn't finish.
pub data Runner { name: Text, start: Seconds? = none, time: Seconds?, punches: List<Punch> }

// The controls that were punched, in their order on the card.
pub fn Runner.codes(self) -> List<Control> { @punches.map(punch => punch.control) }

pub data Course { name: Text, time_limit: Seconds, controls: List<Control>, runners: List<Runner> }
