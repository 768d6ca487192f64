// Asks the club's Go module for penalties. club_penalties.go answers the port.
import ./event { Seconds }

pub port ClubPenalties {
  // Returns a penalty in seconds for each time. They're plain Ints, since they aren't yet checked.
  calculate(times: [Seconds], time_limit: Seconds) readonly within 30s -> List<Int>
}
