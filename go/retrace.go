// Package retrace restores readable names and inlined calls in a stream of crash reports.
//
// The work is done by a library written in Stet, which has to be built into lib/ first.
package retrace

// #cgo LDFLAGS: ${SRCDIR}/lib/libretrace.a
// #include <stdlib.h>
// #include "lib/retrace.h"
import "C"

import (
	_ "embed"
	"errors"
	"fmt"
	"runtime"
	"sync"
	"unicode/utf8"
	"unsafe"
)

// Go's build cache ignores an archive in LDFLAGS, but notices when an embedded file changes.
//
//go:embed lib/libretrace.a
var _ string

var (
	// ErrNotAsked means that the stream isn't waiting for the mapping of that build.
	ErrNotAsked = errors.New("retrace: that build's mapping wasn't asked for")
	// ErrInvalidMapping is wrapped by an error that says what's wrong with a mapping.
	ErrInvalidMapping = errors.New("retrace: invalid mapping")
	// ErrClosed means that the Restorer was closed, or that an earlier call was aborted.
	ErrClosed = errors.New("retrace: the restorer is closed")
	// ErrOutOfMemory means that a report needed more than LimitReportMemory allows, or that the
	// system had no more to give. The Restorer is then closed, and the input that it held is lost.
	ErrOutOfMemory = errors.New("retrace: out of memory, or over the limit of LimitReportMemory")
)

// DefaultReportMemory is how many bytes a report may take to restore, unless you choose otherwise.
const DefaultReportMemory = 1 << 30

// Kind says what an Event holds.
type Kind int

const (
	// NeedsInput means that everything that's complete has been handed out.
	NeedsInput Kind = C.retrace_Event_needs_input
	// NeedsMapping means that the stream is paused until Supply or Skip is called for Build.
	NeedsMapping Kind = C.retrace_Event_needs_mapping
	// Line is one line from outside any report, in Text.
	Line Kind = C.retrace_Event_text
	// Report is one whole report.
	Report Kind = C.retrace_Event_report
)

// Status says whether a report was restored, or why it wasn't.
type Status string

const (
	Restored       Status = "restored"
	MappingSkipped Status = "mapping skipped"
	BuildMissing   Status = "build missing"
	BuildsConflict Status = "builds conflict"
	TooLarge       Status = "too large"
)

var statuses = map[C.retrace_Status]Status{
	C.retrace_Status_restored:        Restored,
	C.retrace_Status_mapping_skipped: MappingSkipped,
	C.retrace_Status_build_missing:   BuildMissing,
	C.retrace_Status_builds_conflict: BuildsConflict,
	C.retrace_Status_too_large:       TooLarge,
}

// Event is the next thing that the stream has for the caller.
type Event struct {
	Kind Kind
	// Text is the output. The texts of all events, joined, make up the restored stream.
	Text string
	// Build comes from the report, so don't trust it as a path or a query.
	Build string

	// Only a Report has the rest.
	Status   Status
	Original string
	// Key is shared by similar crashes, in any build. It's empty unless the report was restored, and
	// also for a capture with no crash or a hang with no main thread.
	Key string
	// Exception is the readable name of what was thrown, if that was found.
	Exception string
}

// Restorer works through one stream at a time, and keeps mappings from one stream to the next.
// Any goroutine may call it, and calls take turns.
type Restorer struct {
	mutex sync.Mutex
	// The library keeps pointers into its heap, so these are in C's memory. Both are nil once closed.
	heap   *C.retrace_Heap
	handle *C.retrace_Restorer

	reportMemory C.size_t
}

// New makes a Restorer that keeps up to maxMappings mappings loaded. Close it to free them.
func New(maxMappings int) (*Restorer, error) {
	r := &Restorer{
		heap:   (*C.retrace_Heap)(C.calloc(1, C.sizeof_retrace_Heap)),
		handle: (*C.retrace_Restorer)(C.calloc(1, C.sizeof_retrace_Restorer)),

		reportMemory: DefaultReportMemory,
	}
	if r.heap == nil || r.handle == nil {
		r.free()
		return nil, ErrOutOfMemory
	}
	err := r.call(func() C.retrace_TryStatus {
		return C.retrace_try_Restorer_new(r.heap, C.int64_t(maxMappings), r.handle)
	})
	if err != nil {
		return nil, err
	}
	return r, nil
}

// Close frees the mappings, and any input that hasn't been handed out.
func (r *Restorer) Close() {
	r.mutex.Lock()
	defer r.mutex.Unlock()
	r.free()
}

// LimitReportMemory sets how many bytes the library may take to restore one report, on top of the
// mappings and the input that it holds. It's a last resort, since going over it closes the
// Restorer. It doesn't change which reports are TooLarge, and that limit was chosen to fit the default.
func (r *Restorer) LimitReportMemory(bytes int) {
	r.mutex.Lock()
	defer r.mutex.Unlock()
	r.reportMemory = C.size_t(max(bytes, 0))
}

// Push adds the next bytes of the stream, which may be cut anywhere.
func (r *Restorer) Push(chunk []byte) error {
	return r.call(func() C.retrace_TryStatus {
		return C.retrace_try_Restorer_push(r.heap, r.handle, lendBytes(chunk))
	})
}

// Finish ends the stream. Whatever is pushed afterward is a new stream.
func (r *Restorer) Finish() error {
	return r.call(func() C.retrace_TryStatus {
		return C.retrace_try_Restorer_finish(r.heap, r.handle)
	})
}

// Next returns what's ready. During a pause, it returns the same NeedsMapping each time.
func (r *Restorer) Next() (Event, error) {
	var event Event
	err := r.call(func() C.retrace_TryStatus {
		r.heap.limit = r.heap.size + r.reportMemory
		defer func() { r.heap.limit = 0 }()

		var result C.retrace_Event
		if status := C.retrace_try_Restorer_next(r.heap, r.handle, &result); status != C.retrace_RETURNED {
			return status
		}
		event = copyEvent(&result)
		return C.retrace_try_drop_Event(r.heap, &result)
	})
	return event, err
}

// Supply ends a pause with the contents of that build's mapping.txt. After ErrNotAsked or
// ErrInvalidMapping, nothing has changed.
func (r *Restorer) Supply(build string, mapping []byte) error {
	var result C.retrace_NothingOrInvalidMappingOrNotAsked
	err := r.answer(build, func(name C.retrace_Str) C.retrace_TryStatus {
		return C.retrace_try_Restorer_supply(r.heap, r.handle, name, lendBytes(mapping), &result)
	})
	if err != nil || result.kind == C.retrace_NothingOrInvalidMappingOrNotAsked_ok {
		return err
	}

	failure := (*C.retrace_InvalidMappingOrNotAsked)(unsafe.Pointer(&result.anon0))
	if failure.kind == C.retrace_InvalidMappingOrNotAsked_NotAsked {
		return ErrNotAsked
	}
	invalid := (*C.retrace_InvalidMapping)(unsafe.Pointer(&failure.anon0))
	if invalid.kind == C.retrace_InvalidMapping_no_classes {
		return fmt.Errorf("%w for build %q: it has no classes", ErrInvalidMapping, build)
	}
	line := *(*int64)(unsafe.Pointer(&invalid.anon0))
	return fmt.Errorf("%w for build %q: can't read line %d", ErrInvalidMapping, build, line)
}

// Skip ends a pause by letting the waiting report through unchanged. The next report of that
// build asks again.
func (r *Restorer) Skip(build string) error {
	var result C.retrace_NothingOrNotAsked
	err := r.answer(build, func(name C.retrace_Str) C.retrace_TryStatus {
		return C.retrace_try_Restorer_skip(r.heap, r.handle, name, &result)
	})
	if err == nil && result.kind == C.retrace_NothingOrNotAsked_failed {
		return ErrNotAsked
	}
	return err
}

// answer makes a call that names a build. The library only asks for names that are UTF-8, and
// would abort on any other.
func (r *Restorer) answer(build string, work func(C.retrace_Str) C.retrace_TryStatus) error {
	if !utf8.ValidString(build) {
		return ErrNotAsked
	}
	name := C.retrace_Str{data: (*C.char)(unsafe.Pointer(unsafe.StringData(build))), size: C.size_t(len(build))}
	return r.call(func() C.retrace_TryStatus { return work(name) })
}

// call runs work with the Restorer locked. An aborted call loses the heap, so it closes the Restorer.
func (r *Restorer) call(work func() C.retrace_TryStatus) error {
	r.mutex.Lock()
	defer r.mutex.Unlock()
	if r.heap == nil {
		return ErrClosed
	}

	// The reason for an abort is kept by the thread.
	runtime.LockOSThread()
	defer runtime.UnlockOSThread()
	status := work()
	if status == C.retrace_RETURNED {
		return nil
	}

	defer r.free()
	if status == C.retrace_OUT_OF_MEMORY {
		return ErrOutOfMemory
	}
	return fmt.Errorf("retrace: aborted: %s", C.GoString(C.retrace_stopped()))
}

func (r *Restorer) free() {
	if r.heap != nil {
		C.retrace_free_heap(r.heap)
	}
	C.free(unsafe.Pointer(r.heap))
	C.free(unsafe.Pointer(r.handle))
	r.heap, r.handle = nil, nil
}

func copyEvent(from *C.retrace_Event) Event {
	event := Event{Kind: Kind(from.kind)}
	contents := unsafe.Pointer(&from.anon0)
	switch event.Kind {
	case NeedsMapping:
		event.Build = copyText(*(*C.retrace_Text)(contents))
	case Line:
		event.Text = copyList(*(*C.retrace_U8List)(contents))
	case Report:
		report := (*C.retrace_Report)(contents)
		event.Text = copyList(report.text)
		event.Build = copyOptional(report.build)
		event.Status = statuses[report.status]
		event.Original = copyList(report.original)
		event.Key = copyOptional(report.key)
		event.Exception = copyOptional(report.exception)
	}
	return event
}

func lendBytes(data []byte) C.retrace_Bytes {
	return C.retrace_Bytes{data: (*C.uint8_t)(unsafe.SliceData(data)), size: C.size_t(len(data))}
}

func copyList(list C.retrace_U8List) string {
	return string(unsafe.Slice((*byte)(list.data), list.size))
}

func copyText(text C.retrace_Text) string {
	return string(unsafe.Slice((*byte)(unsafe.Pointer(text.data)), text.size))
}

func copyOptional(text C.retrace_TextOrNone) string {
	if !text.is_some {
		return ""
	}
	return copyText(text.value)
}
