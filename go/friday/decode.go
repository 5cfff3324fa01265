package friday

// #include "library.h"
import "C"

import (
	"errors"
	"math"
	"time"
	"unsafe"
)

var errTooLong = errors.New("friday: the evening lasts longer than a time.Duration can hold")

// duration panics with errTooLong, which call turns into its error.
func duration[T C.int64_t | C.uint32_t](seconds T) time.Duration {
	if int64(seconds) > math.MaxInt64/int64(time.Second) {
		panic(errTooLong)
	}
	return time.Duration(seconds) * time.Second
}

func minutes(seconds C.int64_t) float64 { return float64(seconds) / 60 }

func decodeText(in C.friday_Text) string {
	return string(unsafe.Slice((*byte)(unsafe.Pointer(in.data)), in.size))
}

func decodeList[T, U any](data *T, size C.size_t, decode func(T) U) []U {
	var out []U
	for _, item := range unsafe.Slice(data, size) {
		out = append(out, decode(item))
	}
	return out
}

func decodeProblem(in C.friday_Problem) *Problem {
	return &Problem{Place: decodeText(in.place), Reason: decodeText(in.reason)}
}

func decodeHouse(in C.friday_House) House {
	return House{
		Seating:     duration(in.seating),
		Ordering:    duration(in.ordering),
		PickingUp:   duration(in.picking_up),
		Serving:     duration(in.serving),
		Clearing:    duration(in.clearing),
		Billing:     duration(in.billing),
		DroppingOff: duration(in.dropping_off),
		Tray:        int(in.tray),
		Choosing:    duration(in.choosing),
		FirstCourse: duration(in.first_course),
		Pause:       duration(in.pause),
		Grace:       duration(in.grace),
		Patience:    duration(in.patience),
	}
}

func decodeTotals(in C.friday_Totals) Totals {
	return Totals{
		GuestMinutes:    minutes(in.guest_delay),
		LateCourses:     int(in.late_courses),
		UnservedCourses: int(in.unserved_courses),
		LostParties:     int(in.lost_parties),
		CooledPlates:    int(in.cooled_plates),
		RemadePlates:    int(in.remade_plates),
		Overtime:        duration(in.overtime),
	}
}

func decodeComparison(in C.friday_Comparison) Comparison {
	return Comparison{
		FullRota: decodeTotals(in.full_rota),
		Absences: decodeList(in.absences.data, in.absences.size, decodeAbsence),
	}
}

func decodeAbsence(in C.friday_Absence) Absence {
	return Absence{Shift: int(in.shift), Totals: decodeTotals(in.totals), AddedGuestMinutes: minutes(in.added_delay)}
}
