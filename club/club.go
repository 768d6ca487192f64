// Package club is the club's older results program. It checks punches, works out penalties for
// overrunning the time limit, and ranks runners. All times are in seconds.
package club

import "sort"

// Course is the controls to visit, in order, and the time allowed.
type Course struct {
	Controls  []int64
	TimeLimit int64
}

// Card is what one runner handed in. Time means nothing unless Finished is set.
type Card struct {
	Name     string
	Finished bool
	Time     int64
	Punches  []int64
}

// Result is one line of the ranking.
type Result struct {
	Place   int
	Name    string
	Penalty int64
	Total   int64
}

const penaltyPerMinute = 120

// Penalty charges two minutes for each started minute over the limit.
func Penalty(time, limit int64) int64 {
	if time <= limit {
		return 0
	}
	startedMinutes := (time - limit + 59) / 60
	return startedMinutes * penaltyPerMinute
}

// CheckPunches reports whether every control was punched after the one before it.
func CheckPunches(controls, punches []int64) bool {
	visits := map[int64][]int{}
	for position, control := range punches {
		visits[control] = append(visits[control], position)
	}

	previous := -1
	for _, control := range controls {
		next := sort.SearchInts(visits[control], previous+1)
		if next == len(visits[control]) {
			return false
		}
		previous = visits[control][next]
	}
	return true
}

// Rank lists those who completed the course, best first. Equal totals share a place and stay in
// the order of their cards, and the places that they use up are skipped, as in 1, 2, 2, 4.
func Rank(course Course, cards []Card) []Result {
	byTotal := map[int64][]Result{}
	var totals []int64
	for _, card := range cards {
		if !card.Finished || !CheckPunches(course.Controls, card.Punches) {
			continue
		}
		penalty := Penalty(card.Time, course.TimeLimit)
		total := card.Time + penalty
		if byTotal[total] == nil {
			totals = append(totals, total)
		}
		byTotal[total] = append(byTotal[total], Result{Name: card.Name, Penalty: penalty, Total: total})
	}
	sort.Slice(totals, func(i, j int) bool { return totals[i] < totals[j] })

	var results []Result
	for _, total := range totals {
		place := len(results) + 1
		for _, result := range byTotal[total] {
			result.Place = place
			results = append(results, result)
		}
	}
	return results
}
