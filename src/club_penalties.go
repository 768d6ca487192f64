// The Go side of club_penalties.stet.
package main

import (
	"club"
	"context"
)

func Calculate(_ context.Context, times []Int, timeLimit Int) []Int {
	penalties := make([]Int, len(times))
	for i, time := range times {
		penalties[i] = Int(club.Penalty(int64(time), int64(timeLimit)))
	}
	return penalties
}
