package club

import (
	"slices"
	"testing"
)

func TestPenalty(t *testing.T) {
	for time, want := range map[int64]int64{1: 0, 3600: 0, 3601: 120, 3660: 120, 3661: 240} {
		if got := Penalty(time, 3600); got != want {
			t.Errorf("Penalty(%d, 3600) = %d, want %d", time, got, want)
		}
	}
}

func TestCheckPunches(t *testing.T) {
	controls := []int64{31, 32, 31, 33}
	for _, test := range []struct {
		punches []int64
		want    bool
	}{
		{[]int64{31, 32, 31, 33}, true},
		{[]int64{33, 31, 99, 32, 32, 31, 33, 31}, true},
		{[]int64{31, 32, 33}, false},
		{[]int64{31, 31, 32, 33}, false},
		{nil, false},
	} {
		if got := CheckPunches(controls, test.punches); got != test.want {
			t.Errorf("CheckPunches(%v) = %v, want %v", test.punches, got, test.want)
		}
	}
}

func TestRank(t *testing.T) {
	course := Course{Controls: []int64{31, 32}, TimeLimit: 600}
	got := Rank(course, []Card{
		{"Late", true, 601, course.Controls},
		{"Tied", true, 500, course.Controls},
		{"Lost", true, 100, []int64{32, 31}},
		{"Retired", false, 0, course.Controls},
		{"Also tied", true, 500, course.Controls},
		{"Winner", true, 400, course.Controls},
	})
	want := []Result{
		{1, "Winner", 0, 400},
		{2, "Tied", 0, 500},
		{2, "Also tied", 0, 500},
		{4, "Late", 120, 721},
	}
	if !slices.Equal(got, want) {
		t.Errorf("Rank = %v, want %v", got, want)
	}
}
