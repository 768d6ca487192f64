// The club's Go module's whole ranking, which results.stet replaced. Only the tests call it, to
// check that the two agree. old_ranking.go answers the port.
import ./event { Course }

pub data Line { place: Int, name: Text, penalty: Int, total: Int }

pub port OldRanking {
  rank(course: Course) readonly -> List<Line>
}
