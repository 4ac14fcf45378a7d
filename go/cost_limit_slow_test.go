//go:build slow && !race

// Tests of the costliest reports that the limit on cost lets through. slow/limit.sh runs them.

package retrace

import (
	"fmt"
	"maps"
	"math"
	"math/rand/v2"
	"slices"
	"strings"
	"testing"
	"time"
)

func TestAReportJustWithinTheLimitFitsInMemoryAndTime(t *testing.T) {
	for stage, s := range swellings() {
		t.Run(stage, func(t *testing.T) {
			parts, taken := restoreAtTheLimit(t, s.grow, math.MaxInt)
			if parts == 0 {
				t.Error("even one part is too large")
			}
			if taken > 5*time.Second {
				t.Errorf("%d parts took %v", parts, taken)
			}
		})
	}
}

func TestTheLongestCaptureAndHangJustWithinTheLimit(t *testing.T) {
	expectAllRestored(t, reportIn("logcat", numbered(logged("4242", "N", "T", post), 1_500_000)))
	expectAllRestored(t, reportIn("hang", "----- pid 4242 at noon\n\"main\" tid=1\n"+strings.Repeat(post, 2_000_000)))
}

func oneOf(random *rand.Rand, choices ...string) string { return choices[random.IntN(len(choices))] }

// Most sizes are drawn small, since a cost buys the most memory when it's spent on one thing.
func TestDrawnShapesJustWithinTheLimitFitInMemory(t *testing.T) {
	for seed := range uint64(40) {
		t.Run(fmt.Sprint(seed), func(t *testing.T) {
			random := rand.New(rand.NewPCG(seed, 0))
			s := shape{
				filler: oneOf(random, "x", "x", `"`, `\`), isMarked: random.IntN(2) == 0,
				format: oneOf(random, "", "", "logcat", "hang"), hasCauses: random.IntN(2) == 0,
			}
			names := slices.Sorted(maps.Keys(s.sizes()))
			for range 3 {
				*s.sizes()[oneOf(random, names...)] = int(math.Pow(64, random.Float64()))
			}
			size := oneOf(random, names...)
			t.Logf("the shape is %+v, and %q grows", s, size)
			restoreAtTheLimit(t, s.growing(size), megabyte)
		})
	}
}
