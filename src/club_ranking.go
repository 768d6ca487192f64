// The Go side of club_ranking.stet.
package main

import "club"

func Rank(controls []Int, timeLimit Int, runners []Card) []Line {
	cards := make([]club.Card, len(runners))
	for i, runner := range runners {
		cards[i] = club.Card{Name: runner.Name, Punches: clubCodes(runner.Codes)}
		if runner.Time != nil {
			cards[i].Finished = true
			cards[i].Time = int64(*runner.Time)
		}
	}

	clubCourse := club.Course{Controls: clubCodes(controls), TimeLimit: int64(timeLimit)}
	var lines []Line
	for _, result := range club.Rank(clubCourse, cards) {
		lines = append(lines, Line{
			Place:   result.Place,
			Name:    result.Name,
			Penalty: Int(result.Penalty),
			Total:   Int(result.Total),
		})
	}
	return lines
}

func clubCodes(controls []Int) []int64 {
	codes := make([]int64, len(controls))
	for i, control := range controls {
		codes[i] = int64(control)
	}
	return codes
}
