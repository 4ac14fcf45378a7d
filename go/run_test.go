package retrace

import (
	"errors"
	"io"
	"strings"
	"testing"
	"testing/iotest"
)

func loadAllButNine(build string) ([]byte, error) {
	if build == "9" {
		return nil, ErrNoMapping
	}
	return tableOf(build), nil
}

func appendTo(output *string) func(Event) error {
	return func(event Event) error {
		*output += event.Text
		return nil
	}
}

var (
	stream         = "first\n" + crashIn("1") + crashIn("9") + "between\n" + crashIn("2") + "last"
	restoredStream = "first\n" + restoredIn("1") + crashIn("9") + "between\n" + restoredIn("2") + "last"
)

func TestRunRestoresAStreamHoweverItIsRead(t *testing.T) {
	r := open(t, "")
	for _, wrap := range []func(io.Reader) io.Reader{iotest.OneByteReader, iotest.DataErrReader} {
		var output string
		expectError(t, r.Run(wrap(strings.NewReader(stream)), loadAllButNine, appendTo(&output)), nil)
		if output != restoredStream {
			t.Errorf("got %q, want %q", output, restoredStream)
		}
	}
}

func TestRunGoesOnAfterEachKindOfError(t *testing.T) {
	r := open(t, "")
	input := iotest.TimeoutReader(iotest.OneByteReader(strings.NewReader(stream)))
	errDown := errors.New("the storage is down")
	var output string

	expectError(t, r.Run(input, loadAllButNine, appendTo(&output)), iotest.ErrTimeout)
	loadNothing := func(string) ([]byte, error) { return nil, errDown }
	expectError(t, r.Run(input, loadNothing, appendTo(&output)), errDown)
	loadJunk := func(string) ([]byte, error) { return []byte("junk"), nil }
	expectError(t, r.Run(input, loadJunk, appendTo(&output)), ErrInvalidMapping)
	if output != "first\n" {
		t.Errorf("got %q during the pause, want only the first line", output)
	}

	emitAndFail := func(event Event) error { return errors.Join(appendTo(&output)(event), errDown) }
	expectError(t, r.Run(input, loadAllButNine, emitAndFail), errDown)
	expectError(t, r.Run(input, loadAllButNine, appendTo(&output)), nil)
	if output != restoredStream {
		t.Errorf("got %q, want %q", output, restoredStream)
	}
}
