// Package friday plays a restaurant's service, to show which missing shift makes dinner late.
//
// It keeps no state, so any number of goroutines may call it at once, and the same evening always
// gives the same answer.
package friday

// #cgo LDFLAGS: ${SRCDIR}/lib/libfriday.a
// #include <stdlib.h>
// #include "library.h"
import "C"

import (
	_ "embed"
	"fmt"
	"runtime"
	"unsafe"
)

// Go's build cache doesn't look at an archive in LDFLAGS, so this makes it notice a new one.
//
//go:embed lib/libfriday.a
var _ string

// Problem is the error for an evening or a setting that makes no sense. Being short of staff isn't one.
type Problem struct {
	Place  string // The part that's at fault, such as "bookings[3]".
	Reason string
}

func (p *Problem) Error() string { return p.Place + ": " + p.Reason }

// DefaultHouse returns the pace of a typical table-service restaurant.
func DefaultHouse() House {
	return decodeHouse(C.friday_default_house())
}

// DefaultSettings returns the usual settings for playing many Fridays.
func DefaultSettings() Settings {
	return decodeSettings(C.friday_default_settings())
}

// Play plays the evening as its rota stands.
func Play(evening Evening) (Report, error) {
	return call(evening, func(heap *C.friday_Heap, input *C.friday_Evening) (Report, error) {
		var result C.friday_ReportOrProblem
		if C.friday_try_play(heap, input, &result) != C.friday_RETURNED {
			return Report{}, stopped()
		}
		payload := unsafe.Pointer(&result.anon0)
		if result.kind != C.friday_ReportOrProblem_ok {
			return Report{}, decodeProblem(*(*C.friday_Problem)(payload))
		}
		return decodeReport(*(*C.friday_Report)(payload)), nil
	})
}

// OneFewer plays the evening once with the full rota, and once without each shift.
func OneFewer(evening Evening) (Comparison, error) {
	return call(evening, func(heap *C.friday_Heap, input *C.friday_Evening) (Comparison, error) {
		var result C.friday_ComparisonOrProblem
		if C.friday_try_one_fewer(heap, input, &result) != C.friday_RETURNED {
			return Comparison{}, stopped()
		}
		payload := unsafe.Pointer(&result.anon0)
		if result.kind != C.friday_ComparisonOrProblem_ok {
			return Comparison{}, decodeProblem(*(*C.friday_Problem)(payload))
		}
		return decodeComparison(*(*C.friday_Comparison)(payload)), nil
	})
}

// ManyFridays plays many versions of the evening, with the full rota and without each shift, and
// gives a verdict on cutting each shift alone.
func ManyFridays(evening Evening, settings Settings) (Outlook, error) {
	encoded, err := encodeSettings(settings)
	if err != nil {
		return Outlook{}, err
	}
	return call(evening, func(heap *C.friday_Heap, input *C.friday_Evening) (Outlook, error) {
		var result C.friday_OutlookOrProblem
		if C.friday_try_many_fridays(heap, input, &encoded, &result) != C.friday_RETURNED {
			return Outlook{}, stopped()
		}
		payload := unsafe.Pointer(&result.anon0)
		if result.kind != C.friday_OutlookOrProblem_ok {
			return Outlook{}, decodeProblem(*(*C.friday_Problem)(payload))
		}
		return decodeOutlook(*(*C.friday_Outlook)(payload)), nil
	})
}

// OneFriday gives one of those Fridays as an ordinary evening, with the full rota. Its bookings and
// shifts are in that Friday's own order, so their positions aren't the caller's.
func OneFriday(evening Evening, settings Settings, number int) (Evening, error) {
	return oneFriday(evening, settings, number, C.friday_IntOrNone{})
}

// OneFridayWithout is OneFriday with one shift left off, by its position in evening.Shifts.
func OneFridayWithout(evening Evening, settings Settings, number, shift int) (Evening, error) {
	return oneFriday(evening, settings, number, C.friday_IntOrNone{is_some: true, value: C.int64_t(shift)})
}

func oneFriday(evening Evening, settings Settings, number int, without C.friday_IntOrNone) (Evening, error) {
	encoded, err := encodeSettings(settings)
	if err != nil {
		return Evening{}, err
	}
	return call(evening, func(heap *C.friday_Heap, input *C.friday_Evening) (Evening, error) {
		var result C.friday_EveningOrProblem
		if C.friday_try_one_friday(heap, input, &encoded, C.int64_t(number), without, &result) != C.friday_RETURNED {
			return Evening{}, stopped()
		}
		payload := unsafe.Pointer(&result.anon0)
		if result.kind != C.friday_EveningOrProblem_ok {
			return Evening{}, decodeProblem(*(*C.friday_Problem)(payload))
		}
		return decodeEvening(*(*C.friday_Evening)(payload)), nil
	})
}

// call gives run the encoded evening and a heap. All that the library returns is freed with the
// heap, so run has to copy it.
func call[T any](evening Evening, run func(*C.friday_Heap, *C.friday_Evening) (T, error)) (answer T, err error) {
	var e encoder
	defer e.pinner.Unpin()
	input := e.evening(evening)
	if e.problem != nil {
		return answer, e.problem
	}

	// The reason that a call stopped belongs to its thread.
	runtime.LockOSThread()
	defer runtime.UnlockOSThread()

	// The library keeps pointers to its heap, so that can't be in Go's memory.
	heap := (*C.friday_Heap)(C.calloc(1, C.sizeof_friday_Heap))
	defer C.free(unsafe.Pointer(heap))
	defer C.friday_free_heap(heap)

	defer func() {
		if r := recover(); r == errTooLong {
			err = errTooLong
		} else if r != nil {
			panic(r)
		}
	}()
	return run(heap, &input)
}

func stopped() error {
	return fmt.Errorf("friday: the library stopped: %s", C.GoString(C.friday_stopped()))
}
