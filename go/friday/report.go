package friday

import "time"

// Totals sums a service up.
type Totals struct {
	// GuestMinutes adds up each course's delay times the guests who waited. Rotas are ranked by it.
	GuestMinutes float64

	LateCourses     int // Courses that came, with a delay of more than the house's Grace.
	UnservedCourses int
	LostParties     int // Parties that left before the end of their meal.
	CooledPlates    int
	RemadePlates    int
	Overtime        time.Duration
}

// Comparison says how much each shift is missed.
type Comparison struct {
	FullRota Totals
	Absences []Absence // One for each shift, with the one that's missed most first.
}

// Absence is how the evening goes if one shift is left off the rota.
type Absence struct {
	Shift  int // Its position in Evening.Shifts.
	Totals Totals

	// AddedGuestMinutes is how much more delay there is than with the full rota. It may be negative,
	// since any change to the rota also changes the order in which things are done.
	AddedGuestMinutes float64
}
