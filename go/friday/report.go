package friday

import "time"

// Totals sums a service up.
type Totals struct {
	// GuestMinutes adds up each course's delay times the guests who waited. Rotas are ranked by it.
	GuestMinutes float64

	LateCourses     int // Courses that came, with a delay of more than the house's Grace.
	UnservedCourses int
	LostParties     int // Parties that left before the end of their meal.
	CooledPlates    int
	RemadePlates    int
	Overtime        time.Duration

	// MissedRequests counts the parties that asked for a waiter who didn't seat them, or who handed
	// their table over before setting out with the bill. Nothing is ranked or judged by it.
	MissedRequests int
}

// Comparison says how much each shift is missed.
type Comparison struct {
	FullRota Totals
	Absences []Absence // One for each shift, with the one that's missed most first.
}

// Absence is how the evening goes if one shift is left off the rota.
type Absence struct {
	Shift  int // Its position in Evening.Shifts.
	Totals Totals

	// AddedGuestMinutes is how much more delay there is than with the full rota. It may be negative,
	// since any change to the rota also changes the order in which things are done.
	AddedGuestMinutes float64
}

// Report is everything that happened in a service.
type Report struct {
	Totals    Totals
	Needs     []Need      // The greatest first.
	Visits    []Visit     // One for each booking, in the same order.
	Staff     []Timesheet // One for each person, in the order in which the shifts first name them.
	Handovers []Handover
}

// Need is a half hour in which another cook or waiter would have helped.
type Need struct {
	Role  Role
	Start time.Duration // This is on the hour or the half hour.

	// SavedGuestMinutes is how much less delay there is with that person in for just this half hour.
	// A waiter with nobody to pass their tables to stays on after it, and that counts too.
	SavedGuestMinutes float64
}

// Ending is how a party's evening ended.
type Ending string

const (
	Finished    Ending = "finished"
	NeverSeated Ending = "never seated" // They ran out of patience at the door.
	WalkedOut   Ending = "walked out"   // They ran out of patience at the table.
	NoCook      Ending = "no cook"      // The same, with no cook left who could make their order within its hold limits.
)

// Visit is what became of a booking.
type Visit struct {
	Ending  Ending
	Seating *Seating // This is nil if they were never seated.
	Left    time.Duration
	Courses []CourseResult // One for each course that was booked, whether or not it came.
	Plates  []Plate        // Those that reached the table.
	Remakes []Remake
}

// Seating has positions in Evening.Tables and Report.Staff.
type Seating struct {
	Time          time.Duration
	Table, Waiter int
}

// CourseResult has a nil for each time that the course never got to.
type CourseResult struct {
	Due     *time.Duration
	Served  *time.Duration // When its last plate reached the table.
	Cleared *time.Duration // This is nil if the party left first. That clearing is only in Report.Staff.
	Delay   time.Duration  // This is the house's Patience if it never came, and is never more.
}

// Plate is one dish's way from the kitchen to the table.
type Plate struct {
	Course     int
	Dish       string
	StepStarts []time.Duration
	Ready      time.Duration
	Spoils     time.Duration // The last moment at which it could have left the pass.
	PickedUp   time.Duration
	Served     time.Duration
	HasCooled  bool
}

// Remake is a plate that was thrown away for being held too long, and ordered again.
type Remake struct {
	Course        int
	Dish          string
	Ready, Binned time.Duration
}

// Timesheet is one person's evening.
type Timesheet struct {
	Person   string
	Tasks    []Task
	Overtime time.Duration // How long they stayed on to finish an errand or see their tables out.
}

// Work is a kind of hands-on task.
type Work string

const (
	WorkCook      Work = "cook"
	WorkSeat      Work = "seat"
	WorkTakeOrder Work = "take order"
	WorkPickUp    Work = "pick up"
	WorkServe     Work = "serve"
	WorkClear     Work = "clear"
	WorkBill      Work = "bill"
	WorkDropOff   Work = "drop off"
)

// Task runs from its Start up to its End. A waiter's includes the walk to get there.
type Task struct {
	Start, End time.Duration
	Work       Work
	Booking    int // Its position in Evening.Bookings.
}

// Handover is a table passing from a departing waiter to a colleague. It has positions in
// Evening.Tables and Report.Staff.
type Handover struct {
	Time            time.Duration
	Table, From, To int
}
