package retrace

import (
	"errors"
	"io"
)

// ErrNoMapping is what a Loader returns for a build that has no mapping.
var ErrNoMapping = errors.New("retrace: no mapping for that build")

// Loader fetches a build's mapping.txt from the backend's storage.
type Loader func(build string) ([]byte, error)

// Run restores all of input, and passes each Line and Report to emit, in order. A report for which
// load returns ErrNoMapping is emitted unchanged.
//
// Any other error stops Run and leaves the unfinished work in the Restorer. To go on, call Run
// again with the same input, after Supply or Skip if need be. An event on which emit failed isn't
// repeated. To abandon the stream, Close the Restorer. After ErrOutOfMemory, it's closed already.
func (r *Restorer) Run(input io.Reader, load Loader, emit func(Event) error) error {
	chunk := make([]byte, 64<<10)
	for hasEnded := false; ; {
		if err := r.drain(load, emit); err != nil || hasEnded {
			return err
		}

		size, readErr := input.Read(chunk)
		if err := r.Push(chunk[:size]); err != nil {
			return err
		}
		if hasEnded = readErr == io.EOF; hasEnded {
			readErr = r.Finish()
		}
		if readErr != nil {
			return readErr
		}
	}
}

// drain hands out everything that's ready, answering each pause on the way.
func (r *Restorer) drain(load Loader, emit func(Event) error) error {
	for {
		event, err := r.Next()
		if err != nil || event.Kind == NeedsInput {
			return err
		}
		if event.Kind == NeedsMapping {
			err = r.loadMapping(event.Build, load)
		} else {
			err = emit(event)
		}
		if err != nil {
			return err
		}
	}
}

func (r *Restorer) loadMapping(build string, load Loader) error {
	mapping, err := load(build)
	if errors.Is(err, ErrNoMapping) {
		return r.Skip(build)
	}
	if err != nil {
		return err
	}
	return r.Supply(build, mapping)
}
