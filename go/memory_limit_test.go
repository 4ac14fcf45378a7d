//go:build !race

// Tests of LimitReportMemory, the last resort for a report that the limit on cost let through.

package retrace

import (
	"strings"
	"testing"
)

func TestTheLimitOnMemoryIsALastResort(t *testing.T) {
	r := open(t, crashWith(strings.Repeat(wideFrame, 1024)))
	expectError(t, r.Supply("1", []byte(wideClass("N:N:void mN() -> a\n"))), nil)
	r.LimitReportMemory(32 << 20)
	_, err := r.Next()
	expectError(t, err, ErrOutOfMemory)
	expectError(t, r.Finish(), ErrClosed)
}

func TestTheLimitLeavesOutMappingsInputAndEarlierReports(t *testing.T) {
	const reports = 5000
	r := open(t, "")
	r.LimitReportMemory(256 << 10)
	expectNext(t, r, Event{Kind: NeedsInput})
	expectError(t, r.Push([]byte(strings.Repeat(crashIn("1"), reports))), nil)

	var output string
	load := func(build string) ([]byte, error) { return append(largeTable(1000), tableOf(build)...), nil }
	expectError(t, r.Run(strings.NewReader(""), load, appendTo(&output)), nil)
	if output != strings.Repeat(restoredIn("1"), reports) {
		t.Error("the reports weren't all restored")
	}
}
