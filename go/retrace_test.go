package retrace

import (
	"errors"
	"strings"
	"sync"
	"sync/atomic"
	"testing"
)

// tableOf gives every build the same short names, and a class that's named after the build.
func tableOf(build string) []byte {
	return []byte("Build" + build + " -> a:\n  1:1:void post():10:10 -> a\n")
}

func reportWith(body string) string {
	return "=== crash report ===\n" + body + "\n=== end of report ===\n"
}

func crashIn(build string) string { return reportWith("Build: " + build + "\n\tat a.a(:1)") }

func restoredIn(build string) string {
	return reportWith("Build: " + build + "\n\tat Build" + build + ".post(Build" + build + ".java:10)")
}

func open(t *testing.T, stream string) *Restorer {
	t.Helper()
	r, err := New(2)
	expectError(t, err, nil)
	t.Cleanup(r.Close)
	expectError(t, r.Push([]byte(stream)), nil)
	return r
}

func expectError(t *testing.T, got, want error) {
	t.Helper()
	if !errors.Is(got, want) {
		t.Fatalf("got error %v, want %v", got, want)
	}
}

func expectNext(t *testing.T, r *Restorer, want Event) {
	t.Helper()
	if got, err := r.Next(); err != nil || got != want {
		t.Fatalf("got %#v and error %v, want %#v", got, err, want)
	}
}

func TestEveryKindOfEventReachesGo(t *testing.T) {
	noBuild, twoBuilds := reportWith("x"), reportWith("Build: 1\nBuild: 2")
	r := open(t, "\xff\x00\n"+crashIn("1")+crashIn("2")+noBuild+twoBuilds+"last")

	expectNext(t, r, Event{Kind: Line, Text: "\xff\x00\n"})
	expectNext(t, r, Event{Kind: NeedsMapping, Build: "1"})
	expectError(t, r.Supply("1", tableOf("1")), nil)
	expectNext(t, r, Event{
		Kind: Report, Status: Restored, Build: "1", Text: restoredIn("1"), Original: crashIn("1"),
		Key: "cb64b7043c9f40dcb8e743e1a697b08c",
	})
	expectError(t, r.Skip("2"), nil)
	expectNext(t, r, Event{Kind: Report, Status: MappingSkipped, Build: "2", Text: crashIn("2"), Original: crashIn("2")})
	expectNext(t, r, Event{Kind: Report, Status: BuildMissing, Text: noBuild, Original: noBuild})
	expectNext(t, r, Event{Kind: Report, Status: BuildsConflict, Text: twoBuilds, Original: twoBuilds})
	expectNext(t, r, Event{Kind: NeedsInput})

	expectError(t, r.Push(nil), nil)
	expectError(t, r.Finish(), nil)
	expectNext(t, r, Event{Kind: Line, Text: "last"})
}

func TestWrongAnswersLeaveTheStreamPaused(t *testing.T) {
	r := open(t, crashIn("1"))
	for _, build := range []string{"2", "", "\xff"} {
		expectError(t, r.Supply(build, tableOf("2")), ErrNotAsked)
		expectError(t, r.Skip(build), ErrNotAsked)
	}
	for table, reason := range map[string]string{"": "it has no classes", "\n\n?": "can't read line 3"} {
		err := r.Supply("1", []byte(table))
		expectError(t, err, ErrInvalidMapping)
		if !strings.HasSuffix(err.Error(), reason) {
			t.Errorf("got %q, want it to end in %q", err, reason)
		}
	}
	expectNext(t, r, Event{Kind: NeedsMapping, Build: "1"})
}

func TestMisuseIsAnErrorAndNotACrash(t *testing.T) {
	if _, err := New(0); err == nil {
		t.Error("a restorer was made with no room for a mapping")
	}
	r := open(t, "")
	r.Close()
	_, err := r.Next()
	expectError(t, err, ErrClosed)
}

// Answers race here, so a goroutine often brings the mapping for a pause that has already ended.
func TestGoroutinesShareARestorer(t *testing.T) {
	const reportsEach = 300
	builds := []string{"1", "2", "3", "4"}
	r := open(t, "")
	var restored atomic.Int64
	var group sync.WaitGroup
	for _, build := range builds {
		group.Go(func() {
			for range reportsEach {
				err := r.Push([]byte(crashIn(build)))
				for event := (Event{Kind: Line}); err == nil && event.Kind != NeedsInput; {
					switch event, err = r.Next(); event.Kind {
					case NeedsMapping:
						if err = r.Supply(event.Build, tableOf(event.Build)); err == ErrNotAsked {
							err = nil
						}
					case Report:
						if event.Text == restoredIn(event.Build) {
							restored.Add(1)
						}
					}
				}
				if err != nil {
					t.Error(err)
				}
			}
		})
	}
	group.Wait()
	if want := int64(len(builds) * reportsEach); restored.Load() != want {
		t.Errorf("%d reports were restored correctly, want %d", restored.Load(), want)
	}
}
