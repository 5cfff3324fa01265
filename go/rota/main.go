// Rota tries a sample Friday with one fewer person. With no arguments it ranks the shifts by how
// much they'd be missed. Given a person's name, it shows the evening without them. With -verdicts,
// it plays many Fridays, and says which shifts are safe to cut.
package main

import (
	"errors"
	"fmt"
	"io"
	"os"
	"slices"
	"text/tabwriter"
	"time"

	"onefewer/friday"
)

func main() {
	if err := run(os.Stdout, sampleFriday(), os.Args[1:]); err != nil {
		fmt.Fprintln(os.Stderr, "rota:", err)
		os.Exit(1)
	}
}

func run(out io.Writer, evening friday.Evening, args []string) error {
	switch len(args) {
	case 0:
		return rankShifts(out, evening)
	case 1:
		if args[0] == "-verdicts" {
			return showVerdicts(out, evening)
		}
		others := slices.DeleteFunc(slices.Clone(evening.Shifts), func(s friday.Shift) bool { return s.Person == args[0] })
		if len(others) == len(evening.Shifts) {
			return fmt.Errorf("%s isn't on the rota", args[0])
		}
		evening.Shifts = others
		return showEvening(out, evening)
	default:
		return errors.New("give one name, -verdicts, or nothing")
	}
}

func rankShifts(out io.Writer, evening friday.Evening) error {
	comparison, err := friday.OneFewer(evening)
	if err != nil {
		return err
	}

	table := tabwriter.NewWriter(out, 0, 0, 2, ' ', 0)
	fmt.Fprintln(table, "Without\tGuest-minutes late\tLate courses\tLost parties\tCooled\tRemade\tOvertime")
	row := func(label string, t friday.Totals) {
		fmt.Fprintf(table, "%s\t%.0f\t%d\t%d\t%d\t%d\t%.0f min\n", label,
			t.GuestMinutes, t.LateCourses, t.LostParties, t.CooledPlates, t.RemadePlates, t.Overtime.Minutes())
	}
	for _, absence := range comparison.Absences {
		row(describe(evening.Shifts[absence.Shift]), absence.Totals)
	}
	row("nobody", comparison.FullRota)
	return table.Flush()
}

func showVerdicts(out io.Writer, evening friday.Evening) error {
	settings := friday.DefaultSettings()
	outlook, err := friday.ManyFridays(evening, settings)
	if err != nil {
		return err
	}

	table := tabwriter.NewWriter(out, 0, 0, 2, ' ', 0)
	fmt.Fprintln(table, "Without\tVerdict\tFridays spoiled\tBy delay\tLost guests\tOvertime\tGuest-minutes added")
	for _, cut := range outlook.Cuts {
		spoiled, added := cut.Spoiled, cut.AddedGuestMinutes
		fmt.Fprintf(table, "%s\t%s\t%d of %d\t%d\t%d\t%d\t%.0f (%.0f to %.0f)\n", describe(evening.Shifts[cut.Shift]), cut.Verdict,
			spoiled.InAll, settings.Fridays, spoiled.ByDelay, spoiled.ByLostGuests, spoiled.ByOvertime, added.Average, added.Low, added.High)
	}

	fmt.Fprintln(table, "\nEach verdict is for cutting that shift alone.")
	for _, need := range outlook.Needs[:min(3, len(outlook.Needs))] {
		fmt.Fprintf(table, "Another %s from %s to %s would save %.0f guest-minutes on average, and help on %d of %d Fridays.\n",
			need.Role, clock(need.Start), clock(need.Start+30*time.Minute), need.SavedGuestMinutes, need.FridaysHelped, settings.Fridays)
	}
	return table.Flush()
}

func showEvening(out io.Writer, evening friday.Evening) error {
	report, err := friday.Play(evening)
	if err != nil {
		return err
	}

	table := tabwriter.NewWriter(out, 0, 0, 2, ' ', 0)
	fmt.Fprintln(table, "Booked\tGuests\tMinutes late, by course\tCooled\tRemade\tEnding")
	for i, visit := range report.Visits {
		delays, cooled := "", 0
		for _, course := range visit.Courses {
			if course.Served == nil {
				delays += "  -"
			} else {
				delays += fmt.Sprintf("%3.0f", course.Delay.Minutes())
			}
		}
		for _, plate := range visit.Plates {
			if plate.HasCooled {
				cooled++
			}
		}
		booking := evening.Bookings[i]
		fmt.Fprintf(table, "%s\t%d\t%s\t%d\t%d\t%s\n", clock(booking.Time), booking.Guests, delays, cooled, len(visit.Remakes), visit.Ending)
	}

	fmt.Fprintln(table)
	for _, h := range report.Handovers {
		fmt.Fprintf(table, "At %s, %s passes table %s to %s.\n", clock(h.Time),
			report.Staff[h.From].Person, evening.Tables[h.Table].Name, report.Staff[h.To].Person)
	}
	for _, need := range report.Needs[:min(3, len(report.Needs))] {
		fmt.Fprintf(table, "Another %s from %s to %s would save %.0f guest-minutes.\n",
			need.Role, clock(need.Start), clock(need.Start+30*time.Minute), need.SavedGuestMinutes)
	}
	return table.Flush()
}

func describe(s friday.Shift) string {
	return fmt.Sprintf("%s, %s %s-%s", s.Person, s.Role, clock(s.Start), clock(s.End))
}

func clock(t time.Duration) string {
	return fmt.Sprintf("%02d:%02d", int(t.Hours())%24, int(t.Minutes())%60)
}
