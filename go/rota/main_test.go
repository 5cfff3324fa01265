package main

import (
	"fmt"
	"slices"
	"strings"
	"testing"
	"time"

	"onefewer/friday"
)

func output(t *testing.T, args ...string) []string {
	t.Helper()
	var out strings.Builder
	if err := run(&out, sampleFriday(), args); err != nil {
		t.Fatal(err)
	}
	return strings.Split(strings.TrimSpace(out.String()), "\n")
}

func TestTheClosingWaiterIsMissedMostAndTheEarlyOneLeast(t *testing.T) {
	lines := output(t)
	if len(lines) != 10 || !strings.HasPrefix(lines[1], "Ben,") || !strings.HasPrefix(lines[8], "Dev,") {
		t.Error(strings.Join(lines, "\n"))
	}
}

func TestTheGreatestNeedIsForTheRoleThatIsMissing(t *testing.T) {
	for person, want := range map[string]string{
		"Jonas": "Another cook from 19:30 to 20:00",
		"Chloe": "Another waiter from 21:00 to 21:30",
	} {
		lines := output(t, person)
		if got := lines[len(lines)-3]; !strings.HasPrefix(got, want) {
			t.Errorf("without %s: got %q, want %q", person, got, want)
		}
	}
}

func TestAPersonIsLeftOffWithAllOfTheirShifts(t *testing.T) {
	evening := sampleFriday()
	lunch := friday.Shift{Person: "Ben", Role: friday.Waiter, Start: friday.At(11, 0), End: friday.At(15, 0)}
	evening.Shifts = slices.Insert(evening.Shifts, 0, lunch)

	var out strings.Builder
	if err := run(&out, evening, []string{"Ben"}); err != nil {
		t.Fatal(err)
	}
	if got := strings.TrimSpace(out.String()); got != strings.Join(output(t, "Ben"), "\n") {
		t.Error(got)
	}
	if evening.Shifts[0].Person != "Ben" {
		t.Error("the caller's rota was changed")
	}
}

func TestAnUnknownNameIsAnError(t *testing.T) {
	if err := run(&strings.Builder{}, sampleFriday(), []string{"Zed"}); err == nil {
		t.Error("Zed was accepted")
	}
}

func TestTheSamplesVerdicts(t *testing.T) {
	t.Parallel()
	evening, settings := sampleFriday(), friday.DefaultSettings()
	outlook, err := friday.ManyFridays(evening, settings)
	if err != nil {
		t.Fatal(err)
	}
	cuts := map[string]friday.Cut{}
	for _, cut := range outlook.Cuts {
		cuts[evening.Shifts[cut.Shift].Person] = cut
	}

	for _, shift := range evening.Shifts {
		verdict := cuts[shift.Person].Verdict
		isRight := verdict == friday.Needed
		switch shift.Person {
		case "Dev":
			isRight = verdict == friday.SafeToCut
		case "Ana", "Lena":
			isRight = verdict == friday.SafeToCut || verdict == friday.TooCloseToCall
		}
		if !isRight {
			t.Errorf("%s is %q", shift.Person, verdict)
		}
	}

	ben := cuts["Ben"]
	number := ben.AddedGuestMinutes.WorstFriday
	worst, err := friday.OneFridayWithout(evening, settings, number, ben.Shift)
	if err != nil {
		t.Fatal(err)
	}
	report, err := friday.Play(worst)
	if want := ben.Trial.Fridays[number].Totals; err != nil || report.Totals != want {
		t.Errorf("got %+v and %v, want %+v", report.Totals, err, want)
	}
}

// README.md shows this output, so this also fails if the same seed starts to give other Fridays.
func TestTheVerdictsAndTopThreeNeedsArePrinted(t *testing.T) {
	t.Parallel()
	want := `Without                    Verdict            Fridays spoiled  By delay  Lost guests  Overtime  Guest-minutes added
Priya, cook 17:00-23:00    needed             86 of 100        86        0            0         263 (125 to 394)
Ben, waiter 18:00-23:30    needed             82 of 100        82        0            0         255 (120 to 405)
Chloe, waiter 19:00-23:00  needed             84 of 100        84        0            0         241 (125 to 368)
Marco, cook 17:00-23:30    needed             83 of 100        83        0            0         223 (114 to 320)
Jonas, cook 18:30-22:00    needed             77 of 100        77        0            0         214 (85 to 330)
Ana, waiter 17:00-21:00    too close to call  31 of 100        31        0            0         123 (53 to 210)
Lena, cook 17:30-23:00     safe to cut        7 of 100         7         0            0         71 (16 to 148)
Dev, waiter 17:00-19:00    safe to cut        0 of 100         0         0            0         4 (-21 to 29)

Each verdict is for cutting that shift alone.
Another cook from 19:30 to 20:00 would save 15 guest-minutes on average, and help on 72 of 100 Fridays.
Another cook from 20:00 to 20:30 would save 6 guest-minutes on average, and help on 57 of 100 Fridays.
Another waiter from 19:30 to 20:00 would save 6 guest-minutes on average, and help on 64 of 100 Fridays.`
	if got := strings.Join(output(t, "-verdicts"), "\n"); got != want {
		t.Error(got)
	}
}

func TestNoPlateIsServedAfterStandingTooLong(t *testing.T) {
	full := sampleFriday()
	rotas := map[string]friday.Evening{"nobody": full}
	for i, shift := range full.Shifts {
		rotas[shift.Person] = full.Without(i)
	}
	menu := map[string]friday.Dish{}
	for _, dish := range full.Menu {
		menu[dish.Name] = dish
	}

	for missing, evening := range rotas {
		report, err := friday.Play(evening)
		if err != nil {
			t.Fatal(err)
		}
		for _, visit := range report.Visits {
			for _, plate := range visit.Plates {
				dish := menu[plate.Dish]
				if wait := longestWait(dish, plate); wait > dish.HoldLimit {
					t.Errorf("without %s: a %s stood for %v", missing, dish.Name, wait)
				}
			}
		}
	}
}

// longestWait returns the longest that a plate stood, between two steps or at the pass.
func longestWait(dish friday.Dish, plate friday.Plate) (longest time.Duration) {
	next := slices.Concat(plate.StepStarts[1:], []time.Duration{plate.PickedUp})
	for i, step := range dish.Steps {
		longest = max(longest, next[i]-(plate.StepStarts[i]+step.HandsOn+step.Unattended))
	}
	return longest
}

// enlarged returns the sample with this many times the tables, places, bookings and staff.
func enlarged(times int) friday.Evening {
	evening := sampleFriday()
	evening.Tables = slices.Repeat(evening.Tables, times)
	evening.Bookings = slices.Repeat(evening.Bookings, times)
	evening.Shifts = slices.Repeat(evening.Shifts, times)
	for i := range evening.Tables {
		evening.Tables[i].Name = fmt.Sprint(i)
	}
	for i := range evening.Shifts {
		evening.Shifts[i].Person += fmt.Sprint(i)
	}
	for i := range evening.Stations {
		evening.Stations[i].Places *= times
	}
	return evening
}

func TestAVeryLargeRestaurant(t *testing.T) {
	t.Parallel()
	evening := enlarged(10)
	start := time.Now()
	report, err := friday.Play(evening)
	if err != nil || len(report.Visits) != 270 || report.Totals.LostParties != 0 {
		t.Fatal(err, report.Totals)
	}
	t.Log("Play took", time.Since(start))

	start = time.Now()
	comparison, err := friday.OneFewer(evening)
	if err != nil || len(comparison.Absences) != 80 || comparison.FullRota != report.Totals {
		t.Fatal(err, comparison.FullRota)
	}
	t.Log("OneFewer took", time.Since(start))
}

func TestAVeryLargeRestaurantWithTheStaffOfASmallOne(t *testing.T) {
	t.Parallel()
	evening := enlarged(10)
	evening.Shifts = sampleFriday().Shifts
	start := time.Now()
	report, err := friday.Play(evening)
	if err != nil || report.Totals.LostParties == 0 || len(report.Needs) == 0 {
		t.Fatal(err, report.Totals)
	}
	t.Logf("Play took %v, and gave %+v", time.Since(start), report.Totals)
}
