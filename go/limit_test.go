//go:build slow && !race

package retrace

import (
	"errors"
	"math"
	"strings"
	"testing"
	"time"
)

// isTooLarge allows little memory, so that it needn't wait for a report to be restored.
func isTooLarge(t *testing.T, classes, report string) bool {
	r := open(t, report)
	defer r.Close()
	r.LimitReportMemory(32 << 20)
	expectError(t, r.Supply("1", []byte(classes)), nil)
	event, err := r.Next()
	if !errors.Is(err, ErrOutOfMemory) {
		expectError(t, err, nil)
	}
	return event.Status == TooLarge
}

func TestAReportJustWithinTheLimitFitsInMemoryAndTime(t *testing.T) {
	for stage, s := range swellings() {
		t.Run(stage, func(t *testing.T) {
			within, beyond := 1, s.partsInAMegabyte()
			for beyond > within+1+within/50 {
				middle := max(within+1, int(math.Sqrt(float64(within*beyond))))
				if isTooLarge(t, s.classes, s.report(middle)) {
					beyond = middle
				} else {
					within = middle
				}
			}

			start := time.Now()
			got := betweenPlainReports(t, open(t, ""), s.classes, s.report(within))
			if taken := time.Since(start); got.Status != Restored || taken > 5*time.Second {
				t.Errorf("%d parts got the status %q after %v", within, got.Status, taken)
			}
		})
	}
}

func TestTheLongestCaptureAndHangJustWithinTheLimit(t *testing.T) {
	expectAllRestored(t, reportIn("logcat", numbered(logged("4242", "N", "T", post), 1_500_000)))
	expectAllRestored(t, reportIn("hang", "----- pid 4242 at noon\n\"main\" tid=1\n"+strings.Repeat(post, 2_000_000)))
}
