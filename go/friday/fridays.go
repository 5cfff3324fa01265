package friday

import "time"

// Settings says how an evening is varied over many Fridays, and what cutting a shift may cost.
// Start from DefaultSettings. Every time.Duration in it has to be a whole number of seconds.
type Settings struct {
	Fridays int   // How many are played, from 1 to 10,000. They're numbered from 0.
	Seed    int64 // Another seed gives other Fridays.

	Early, Late   time.Duration // The most that a party may be early or late.
	PacePercent   int           // A party's eating times are within this much of the booked ones.
	NoShowPercent int           // The chance that a party doesn't come.

	// How much cutting a shift may add to a Friday without spoiling it.
	DelayAllowance    time.Duration // For each guest who came.
	OvertimeAllowance time.Duration // For the whole staff.
}

// Outlook says which shifts are safe to cut, over many Fridays.
type Outlook struct {
	FullRota Trial

	// Cuts has one for each shift. They're ranked by average guest delay and then average overtime,
	// greatest first, and then by the caller's order.
	Cuts []Cut

	Needs []AverageNeed // The full rota's, greatest first.
}

// Trial is how one rota does over all of the Fridays.
type Trial struct {
	Fridays             []Outcome // One for each Friday, by its number.
	AverageGuestMinutes float64
}

// Outcome is how one rota does on one Friday.
type Outcome struct {
	Totals     Totals
	Guests     int // Those who came.
	LostGuests int // Those of them who were in lost parties.
}

// Cut is what comes of leaving one shift off the rota, and keeping all of the others.
type Cut struct {
	Shift             int // Its position in the caller's Evening.Shifts.
	Trial             Trial
	AddedGuestMinutes AddedDelay
	Spoiled           Spoiled
	Verdict           Verdict
}

// AddedDelay is how many more guest-minutes there are than with the full rota. It may be negative.
type AddedDelay struct {
	Average     float64 // Over all of the Fridays.
	Low, High   float64 // Its range, once the best and worst tenths of the Fridays are dropped.
	WorstFriday int     // The first with the most. OneFridayWithout fetches it.
}

// Spoiled counts the Fridays that a cut spoils, each against the full rota on that same Friday.
// One Friday may have several causes.
type Spoiled struct {
	InAll        int
	ByDelay      int // It adds more than DelayAllowance times the guests who came.
	ByLostGuests int // It loses more guests.
	ByOvertime   int // It adds more than OvertimeAllowance.
}

// Verdict is for cutting one shift alone.
type Verdict string

const (
	SafeToCut      Verdict = "safe to cut" // It spoils at most a tenth of the Fridays.
	TooCloseToCall Verdict = "too close to call"
	Needed         Verdict = "needed" // It spoils at least half.
)

// AverageNeed is a half hour in which another cook or waiter would help, on average.
type AverageNeed struct {
	Role  Role
	Start time.Duration // This is on the hour or the half hour.

	// SavedGuestMinutes is averaged over all of the Fridays. One that they make worse counts against
	// them, and one with no guests in this half hour counts as zero.
	SavedGuestMinutes float64

	FridaysHelped int // On how many they saved anything.
}
