package friday

import "time"

// Settings says how an evening is varied over many Fridays, and what cutting a shift may cost.
// Start from DefaultSettings. Every time.Duration in it has to be a whole number of seconds.
type Settings struct {
	Fridays int   // How many are played, from 1 to 10,000. They're numbered from 0.
	Seed    int64 // Another seed gives other Fridays.

	Early, Late   time.Duration // The most that a party may be early or late.
	PacePercent   int           // A party's eating times are within this much of the booked ones.
	NoShowPercent int           // The chance that a party doesn't come.

	// How much cutting a shift may add to a Friday without spoiling it.
	DelayAllowance    time.Duration // For each guest who came.
	OvertimeAllowance time.Duration // For the whole staff.
}
