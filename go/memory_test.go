//go:build !race

package retrace

import (
	"fmt"
	"strings"
	"testing"
)

// tableOfRanges gives one short name 2,000 ranges, which belong to this many methods.
func tableOfRanges(methods int) string {
	table := "App -> a:\n"
	for line := range 2000 {
		table += fmt.Sprintf(" %d:%d:void m%d() -> a\n", line, line, line%methods)
	}
	return table
}

// waitingWith returns a Restorer whose next event is a report of these frames.
func waitingWith(t *testing.T, table, frames string) *Restorer {
	t.Helper()
	r := open(t, reportWith("Build: 1\n"+frames))
	expectError(t, r.Supply("1", []byte(table)), nil)
	return r
}

// Each of the frame's readings repeats its indent, which makes 1.2 GB.
func TestASmallUploadCannotTakeGigabytes(t *testing.T) {
	r := waitingWith(t, tableOfRanges(2000), strings.Repeat(" ", 600_000)+"at a.a()")
	_, err := r.Next()
	expectError(t, err, ErrOutOfMemory)
	expectError(t, r.Finish(), ErrClosed)
}

// Each of these swells at another stage, and the first never has a large text.
func TestNoStageOfRestoringGrowsWithoutLimit(t *testing.T) {
	var positions []string
	for line := range 2000 {
		positions = append(positions, fmt.Sprintf(`"%d":%d`, line, line))
	}
	callOfOutline := " 5000:5000:void pay() -> a\n" +
		`# {"id":"com.android.tools.r8.outlineCallsite","positions":{` + strings.Join(positions, ",") + "}}\n"
	inlinedCalls := "App -> a:\n" + strings.Repeat(" 1:1:void post():7 -> a\n", 2000)

	for stage, input := range map[string]struct{ table, frames string }{
		"candidates":    {tableOfRanges(1), strings.Repeat("at a.a()\n", 100_000)},
		"readings":      {tableOfRanges(2000), strings.Repeat("at a.a()\n", 15_000)},
		"outlines":      {tableOfRanges(2000) + callOfOutline, strings.Repeat("at a.a(:5000)\n", 15_000)},
		"inlined calls": {inlinedCalls, strings.Repeat("at a.a(:1)\n", 15_000)},
	} {
		t.Run(stage, func(t *testing.T) {
			r := waitingWith(t, input.table, input.frames)
			r.LimitReportMemory(32 << 20)
			_, err := r.Next()
			expectError(t, err, ErrOutOfMemory)
		})
	}
}

func TestTheLimitLeavesOutMappingsInputAndEarlierReports(t *testing.T) {
	const reports = 5000
	r := open(t, "")
	r.LimitReportMemory(256 << 10)
	expectNext(t, r, Event{Kind: NeedsInput})
	expectError(t, r.Push([]byte(strings.Repeat(crashIn("1"), reports))), nil)

	var output string
	load := func(build string) ([]byte, error) { return append(largeTable(1000), tableOf(build)...), nil }
	expectError(t, r.Run(strings.NewReader(""), load, appendTo(&output)), nil)
	if output != strings.Repeat(restoredIn("1"), reports) {
		t.Error("the reports weren't all restored")
	}
}
