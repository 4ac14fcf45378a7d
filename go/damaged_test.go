package retrace

import (
	"bytes"
	"errors"
	"os"
	"slices"
	"testing"
)

func readSample(t *testing.T, name string) []byte {
	t.Helper()
	contents, err := os.ReadFile("../sample/" + name)
	expectError(t, err, nil)
	return contents
}

// damaged returns copies of data that are cut off, or have one byte lost or changed, at each place.
func damaged(data []byte) (copies [][]byte) {
	for at := range data {
		copies = append(copies, data[:at])
		for _, replacement := range []string{"", "\x00", "\xff", "\n"} {
			copies = append(copies, slices.Concat(data[:at], []byte(replacement), data[at+1:]))
		}
	}
	return copies
}

// expectAllBack skips a build whose table is refused, and expects every byte of input to come back.
func expectAllBack(t *testing.T, input, table []byte) {
	t.Helper()
	r := open(t, "")
	defer r.Close()
	var asked string
	var originals []byte
	load := func(build string) ([]byte, error) {
		asked = build
		return table, nil
	}
	emit := func(event Event) error {
		if event.Status == Restored {
			originals = append(originals, event.Original...)
		} else {
			originals = append(originals, event.Text...)
		}
		return nil
	}

	reader := bytes.NewReader(input)
	err := r.Run(reader, load, emit)
	for errors.Is(err, ErrInvalidMapping) {
		expectError(t, r.Skip(asked), nil)
		err = r.Run(reader, load, emit)
	}
	if err != nil || !bytes.Equal(originals, input) {
		t.Fatalf("got %q and error %v from %q, with the table %q", originals, err, input, table)
	}
}

func TestDamagedInputLosesNothingOnItsWayThroughGo(t *testing.T) {
	reports, table := readSample(t, "reports.txt"), readSample(t, "mappings/4.1.0.txt")
	for _, input := range damaged(reports) {
		expectAllBack(t, input, table)
	}
	for _, contents := range damaged(table) {
		expectAllBack(t, reports, contents)
	}
}
