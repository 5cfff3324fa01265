package friday

// #include "library.h"
import "C"

import (
	"fmt"
	"math"
	"runtime"
	"time"
	"unicode/utf8"
	"unsafe"
)

// An encoder lays an Evening out for the library, in Go's memory, which it pins. It records the
// first value that the library's types can't hold, and its output mustn't be used after that.
type encoder struct {
	pinner  runtime.Pinner
	place   string
	problem *Problem
}

func (e *encoder) refuse(format string, args ...any) {
	if e.problem == nil {
		e.problem = &Problem{Place: e.place, Reason: fmt.Sprintf(format, args...)}
	}
}

func (e *encoder) within(n, low, high int) int {
	if n < low || n > high {
		e.refuse("%d isn't between %d and %d", n, low, high)
	}
	return n
}

func (e *encoder) count(n int) C.uint16_t {
	return C.uint16_t(e.within(n, 0, math.MaxUint16))
}

func (e *encoder) metres(n int) C.int16_t {
	return C.int16_t(e.within(n, math.MinInt16, math.MaxInt16))
}

// A fraction of a second is refused, since it's most likely a number whose unit was left off.
func (e *encoder) seconds(d time.Duration) C.uint32_t {
	if d < 0 || d/time.Second > math.MaxUint32 {
		e.refuse("%v is out of range", d)
	} else if d%time.Second != 0 {
		e.refuse("%v isn't a whole number of seconds", d)
	}
	return C.uint32_t(d / time.Second)
}

func (e *encoder) text(s string) C.friday_Text {
	if !utf8.ValidString(s) {
		e.refuse("%q isn't valid UTF-8", s)
	}
	if s == "" {
		return C.friday_Text{}
	}
	data := unsafe.StringData(s)
	e.pinner.Pin(data)
	return C.friday_Text{data: (*C.char)(unsafe.Pointer(data)), size: C.size_t(len(s))}
}

// encodeList returns a list's data and size. Only an Evening's own lists are given a name, which a
// Problem then has as its place.
func encodeList[T, U any](e *encoder, name string, items []T, encode func(T) U) (*U, C.size_t) {
	if len(items) == 0 {
		return nil, 0
	}
	encoded := make([]U, len(items))
	for i, item := range items {
		if name != "" {
			e.place = fmt.Sprintf("%s[%d]", name, i)
		}
		encoded[i] = encode(item)
	}
	e.pinner.Pin(&encoded[0])
	return &encoded[0], C.size_t(len(encoded))
}

func (e *encoder) evening(in Evening) (out C.friday_Evening) {
	out.tables.data, out.tables.size = encodeList(e, "tables", in.Tables, e.table)
	out.stations.data, out.stations.size = encodeList(e, "stations", in.Stations, e.station)
	out.menu.data, out.menu.size = encodeList(e, "menu", in.Menu, e.dish)
	out.bookings.data, out.bookings.size = encodeList(e, "bookings", in.Bookings, e.booking)
	out.shifts.data, out.shifts.size = encodeList(e, "shifts", in.Shifts, e.shift)
	e.place = "house"
	out.house = e.house(in.House)
	return out
}

func (e *encoder) table(in Table) C.friday_Table {
	spot := C.friday_Spot{x: e.metres(in.X), y: e.metres(in.Y)}
	return C.friday_Table{name: e.text(in.Name), seats: e.count(in.Seats), spot: spot}
}

func (e *encoder) station(in Station) C.friday_Station {
	return C.friday_Station{name: e.text(in.Name), places: e.count(in.Places)}
}

func (e *encoder) dish(in Dish) C.friday_Dish {
	out := C.friday_Dish{
		name:       e.text(in.Name),
		hold_limit: e.seconds(in.HoldLimit),
		stays_hot:  C.friday_U32OrNone{is_some: in.StaysHot != 0, value: e.seconds(in.StaysHot)},
	}
	out.steps.data, out.steps.size = encodeList(e, "", in.Steps, e.step)
	return out
}

func (e *encoder) step(in Step) C.friday_Step {
	return C.friday_Step{
		station:    e.text(in.Station),
		hands_on:   e.seconds(in.HandsOn),
		unattended: e.seconds(in.Unattended),
	}
}

func (e *encoder) booking(in Booking) C.friday_Booking {
	out := C.friday_Booking{
		name:   e.text(in.Name),
		time:   e.seconds(in.Time),
		guests: e.count(in.Guests),
		waiter: e.text(in.Waiter),
	}
	out.courses.data, out.courses.size = encodeList(e, "", in.Courses, e.course)
	return out
}

func (e *encoder) course(in Course) C.friday_Course {
	out := C.friday_Course{eating: e.seconds(in.Eating)}
	out.dishes.data, out.dishes.size = encodeList(e, "", in.Dishes, e.text)
	return out
}

func (e *encoder) shift(in Shift) C.friday_Shift {
	out := C.friday_Shift{person: e.text(in.Person), start: e.seconds(in.Start), end: e.seconds(in.End)}
	switch in.Role {
	case Cook:
		out.role = C.friday_Role_cook
	case Waiter:
		out.role = C.friday_Role_waiter
	default:
		e.refuse("has the unknown role %q", in.Role)
	}
	out.stations.data, out.stations.size = encodeList(e, "", in.Stations, e.text)
	return out
}

func (e *encoder) house(in House) C.friday_House {
	return C.friday_House{
		seating:      e.seconds(in.Seating),
		ordering:     e.seconds(in.Ordering),
		picking_up:   e.seconds(in.PickingUp),
		serving:      e.seconds(in.Serving),
		clearing:     e.seconds(in.Clearing),
		billing:      e.seconds(in.Billing),
		dropping_off: e.seconds(in.DroppingOff),
		tray:         e.count(in.Tray),
		choosing:     e.seconds(in.Choosing),
		first_course: e.seconds(in.FirstCourse),
		pause:        e.seconds(in.Pause),
		grace:        e.seconds(in.Grace),
		patience:     e.seconds(in.Patience),
	}
}

// encodeSettings leaves it to the library to refuse a count or a percentage.
func encodeSettings(in Settings) (C.friday_Settings, error) {
	var e encoder
	seconds := func(name string, d time.Duration) C.uint32_t {
		e.place = "settings." + name
		return e.seconds(d)
	}
	out := C.friday_Settings{
		fridays: C.int64_t(in.Fridays),
		luck: C.friday_Luck{
			seed:     C.int64_t(in.Seed),
			early:    seconds("early", in.Early),
			late:     seconds("late", in.Late),
			pace:     C.int64_t(in.PacePercent),
			no_shows: C.int64_t(in.NoShowPercent),
		},
		allowance: C.friday_Allowance{
			delay:    seconds("delay_allowance", in.DelayAllowance),
			overtime: seconds("overtime_allowance", in.OvertimeAllowance),
		},
	}
	if e.problem != nil {
		return out, e.problem
	}
	return out, nil
}
