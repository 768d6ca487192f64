// The Go side of old_ranking.stet.
package main

import "club"

func Rank(course Course) []Line {
	cards := make([]club.Card, len(course.Runners))
	for i, runner := range course.Runners {
		cards[i] = club.Card{Name: runner.Name}
		for _, punch := range runner.Punches {
			cards[i].Punches = append(cards[i].Punches, int64(punch.Control))
		}
		if runner.Time != nil {
			cards[i].Finished = true
			cards[i].Time = int64(*runner.Time)
		}
	}

	clubCourse := club.Course{Controls: clubCodes(course.Controls), TimeLimit: int64(course.TimeLimit)}
	var lines []Line
	for _, result := range club.Rank(clubCourse, cards) {
		lines = append(lines, Line{
			Place:   result.Place,
			Name:    result.Name,
			Penalty: Int(result.Penalty),
			Total:   Int(result.Total),
		})
	}
	return lines
}

func clubCodes(controls []Int) []int64 {
	codes := make([]int64, len(controls))
	for i, control := range controls {
		codes[i] = int64(control)
	}
	return codes
}
