// The club's Go module's whole ranking, which results.stet replaced. Only the tests call it, to
// check that the two agree. club_ranking.go answers the port.
import ./event { Control, Seconds }

pub data Card { name: Text, time: Seconds?, codes: List<Control> }
pub data Line { place: Int, name: Text, penalty: Int, total: Int }

pub port ClubRanking {
  rank(controls: [Control], time_limit: Seconds, cards: [Card]) readonly -> List<Line>
}
