package friday

import (
	"slices"
	"time"
)

// Evening is everything that a service is played from. Every time.Duration in it has to be a whole
// number of seconds. A time of day is the time since the midnight before the service: see At.
type Evening struct {
	Tables   []Table
	Stations []Station
	Menu     []Dish
	Bookings []Booking
	Shifts   []Shift
	House    House // Start from DefaultHouse.
}

// Without returns the evening with one shift left off the rota, and leaves this one as it is.
func (e Evening) Without(shift int) Evening {
	e.Shifts = slices.Concat(e.Shifts[:shift], e.Shifts[shift+1:])
	return e
}

// At returns a time of day. One o'clock the next morning is At(25, 0).
func At(hour, minute int) time.Duration {
	return time.Duration(hour)*time.Hour + time.Duration(minute)*time.Minute
}

// Table is X and Y metres from the pass, where the kitchen hands over its plates.
type Table struct {
	Name  string
	Seats int
	X, Y  int
}

// Station is a part of the kitchen, which holds as many dishes at once as it has places.
type Station struct {
	Name   string
	Places int
}

// Dish is made by doing its steps in order.
type Dish struct {
	Name      string
	Steps     []Step
	HoldLimit time.Duration // How long it may stand at a time: between two steps, or at the pass before it has to be remade.
	StaysHot  time.Duration // How long it stays hot once it's ready, or 0 if it's served cold.
}

// Step needs a cook for its hands-on time, and then goes on alone. It fills one of the station's
// places throughout.
type Step struct {
	Station    string
	HandsOn    time.Duration
	Unattended time.Duration
}

// Booking is a party, and what it's expected to order.
type Booking struct {
	Name    string
	Time    time.Duration
	Guests  int
	Courses []Course
	Waiter  string // The waiter that it asks for, exactly as in Shift.Person, or "" for no request.
}

// Course names a dish for each plate.
type Course struct {
	Dishes []string
	Eating time.Duration
}

// Role is what a person does in a shift.
type Role string

const (
	Cook   Role = "cook"
	Waiter Role = "waiter"
)

// Shift is one line of the rota. Shifts with the same Person are the same person's. A step can
// run across a cook's shifts, if they touch and each covers its station.
type Shift struct {
	Person     string
	Role       Role
	Start, End time.Duration
	Stations   []string // Where a cook can work. If it's empty, that's every station.
}

// House is the pace of the restaurant.
type House struct {
	// How long each of a waiter's errands takes, apart from the walk to it.
	Seating, Ordering, PickingUp, Serving, Clearing, Billing, DroppingOff time.Duration

	Tray        int           // How many plates a waiter can carry.
	Choosing    time.Duration // How long a party reads the menu.
	FirstCourse time.Duration // The first course is due this long after the booked time.
	Pause       time.Duration // Each other is due this long after the one before has been eaten.
	Grace       time.Duration // A course counts as late if it's delayed by more than this.
	Patience    time.Duration // A party leaves when a course is this long overdue.
}
