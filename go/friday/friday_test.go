package friday_test

import (
	"errors"
	"math"
	"reflect"
	"runtime"
	"slices"
	"sync"
	"testing"
	"time"

	"onefewer/friday"
)

// A couple have fish at seven. One waiter takes over from the other while they eat.
func supper() friday.Evening {
	return friday.Evening{
		Tables:   []friday.Table{{Name: "window", Seats: 2, X: 7, Y: -3}},
		Stations: []friday.Station{{Name: "stove", Places: 2}},
		Menu: []friday.Dish{{
			Name:      "sole meunière",
			Steps:     []friday.Step{{Station: "stove", HandsOn: time.Minute, Unattended: 3 * time.Minute}},
			HoldLimit: 5 * time.Minute,
			StaysHot:  90 * time.Second,
		}},
		Bookings: []friday.Booking{{
			Name: "Okafor", Time: friday.At(19, 0), Guests: 2,
			Courses: []friday.Course{{Dishes: []string{"sole meunière", "sole meunière"}, Eating: 20 * time.Minute}},
		}},
		Shifts: []friday.Shift{
			{Person: "Wu", Role: friday.Waiter, Start: friday.At(17, 0), End: friday.At(19, 30)},
			{Person: "Zoë", Role: friday.Waiter, Start: friday.At(19, 30), End: friday.At(23, 0)},
			{Person: "Al", Role: friday.Cook, Start: friday.At(17, 0), End: friday.At(23, 0), Stations: []string{"stove"}},
		},
		House: friday.DefaultHouse(),
	}
}

func same(t *testing.T, got, want any) {
	t.Helper()
	if !reflect.DeepEqual(got, want) {
		t.Errorf("got  %+v\nwant %+v", got, want)
	}
}

func must[T any](value T, err error) T {
	if err != nil {
		panic(err)
	}
	return value
}

func TestDefaultHouse(t *testing.T) {
	same(t, friday.DefaultHouse(), friday.House{
		Seating: time.Minute, Ordering: 150 * time.Second, PickingUp: 15 * time.Second,
		Serving: 30 * time.Second, Clearing: time.Minute, Billing: 3 * time.Minute,
		DroppingOff: 15 * time.Second, Tray: 6, Choosing: 5 * time.Minute, FirstCourse: 20 * time.Minute,
		Pause: 8 * time.Minute, Grace: 5 * time.Minute, Patience: 45 * time.Minute,
	})
}

func TestOneFewerRanksTheShifts(t *testing.T) {
	comparison := must(friday.OneFewer(supper()))
	same(t, comparison.FullRota, friday.Totals{CooledPlates: 1})
	same(t, comparison.Absences, []friday.Absence{
		{Shift: 2, AddedGuestMinutes: 90, Totals: friday.Totals{GuestMinutes: 90, UnservedCourses: 1, LostParties: 1}},
		{Shift: 0, AddedGuestMinutes: 49.5, Totals: friday.Totals{GuestMinutes: 49.5, LateCourses: 1, CooledPlates: 1}},
		{Shift: 1, Totals: friday.Totals{CooledPlates: 1, Overtime: 14*time.Minute + 35*time.Second}},
	})
}

func at(hour, minute, second int) time.Duration {
	return friday.At(hour, minute) + time.Duration(second)*time.Second
}

func TestPlayReportsTheWholeEvening(t *testing.T) {
	report := must(friday.Play(supper()))
	due, cleared := at(19, 20, 0), at(19, 41, 10)
	plate := func(start time.Duration, hasCooled bool) friday.Plate {
		return friday.Plate{
			Dish: "sole meunière", StepStarts: []time.Duration{start}, Ready: start + 4*time.Minute,
			Spoils: start + 9*time.Minute, PickedUp: at(19, 19, 20), Served: due, HasCooled: hasCooled,
		}
	}
	same(t, report.Visits, []friday.Visit{{
		Ending:  friday.Finished,
		Seating: &friday.Seating{Time: at(19, 1, 10)},
		Left:    at(19, 44, 45),
		Courses: []friday.CourseResult{{Due: &due, Served: &due, Cleared: &cleared}},
		Plates:  []friday.Plate{plate(at(19, 14, 55), false), plate(at(19, 13, 55), true)},
	}})
	same(t, report.Handovers, []friday.Handover{{Time: at(19, 30, 0), Table: 0, From: 0, To: 1}})
	same(t, report.Staff[1], friday.Timesheet{Person: "Zoë", Tasks: []friday.Task{
		{Start: at(19, 40, 0), End: cleared, Work: friday.WorkClear},
		{Start: cleared, End: at(19, 41, 35), Work: friday.WorkDropOff},
		{Start: at(19, 41, 35), End: at(19, 44, 45), Work: friday.WorkBill},
	}})

	var work []friday.Work
	for _, task := range slices.Concat(report.Staff[0].Tasks, report.Staff[2].Tasks) {
		work = append(work, task.Work)
	}
	same(t, work, []friday.Work{"seat", "take order", "pick up", "serve", "cook", "cook"})
}

// Several of the default times are equal, which would hide two fields that were swapped.
func TestEachErrandTakesItsOwnTime(t *testing.T) {
	const s = time.Second
	evening := supper()
	evening.Tables[0].X, evening.Tables[0].Y = 0, 0
	house := &evening.House
	house.Seating, house.Ordering, house.PickingUp, house.Serving = 41*s, 52*s, 7*s, 13*s
	house.Clearing, house.DroppingOff, house.Billing, house.Choosing = 24*s, 9*s, 85*s, 200*s

	report := must(friday.Play(evening))
	tasks := slices.Concat(report.Staff[0].Tasks, report.Staff[1].Tasks)
	var lengths []time.Duration
	for _, task := range tasks {
		lengths = append(lengths, task.End-task.Start)
	}
	same(t, lengths, []time.Duration{41 * s, 52 * s, 7 * s, 13 * s, 24 * s, 9 * s, 85 * s})
	same(t, tasks[1].Start-tasks[0].End, house.Choosing)
}

func TestPlayWithoutAShift(t *testing.T) {
	evening := supper()
	noCook := must(friday.Play(evening.Without(2)))
	same(t, noCook.Visits[0].Ending, friday.NoCook)
	same(t, noCook.Needs[0], friday.Need{Role: friday.Cook, Start: at(19, 0, 0), SavedGuestMinutes: 90})

	noWaiter := must(friday.Play(evening.Without(0).Without(0)))
	due := at(19, 20, 0)
	same(t, noWaiter.Visits, []friday.Visit{{
		Ending: friday.NeverSeated, Left: at(20, 5, 0),
		Courses: []friday.CourseResult{{Due: &due, Delay: 45 * time.Minute}},
	}})
	same(t, noWaiter.Needs[0].Role, friday.Waiter)
	same(t, evening, supper())
}

func TestPlayReportsRemakes(t *testing.T) {
	// No waiter can pick a plate up within ten seconds.
	evening := supper()
	evening.Menu[0].HoldLimit = 10 * time.Second
	visit := must(friday.Play(evening)).Visits[0]
	same(t, visit.Ending, friday.WalkedOut)
	same(t, visit.Remakes[0], friday.Remake{Dish: "sole meunière", Ready: at(19, 17, 55), Binned: at(19, 18, 5)})
}

// In supper, most positions are 0 and most counts are 0 or 1, which would hide a field that was
// dropped or swapped. Here the couple are the second booking, at the third table, with two courses,
// and the cook is listed first.
func TestPositionsAndCountsReachGo(t *testing.T) {
	evening := supper()
	evening.Tables = append([]friday.Table{{Name: "long", Seats: 8}, {Name: "round", Seats: 8}}, evening.Tables...)
	evening.Shifts = slices.Concat(evening.Shifts[2:], evening.Shifts[:2])
	couple := evening.Bookings[0]
	couple.Courses = slices.Repeat(couple.Courses, 2)
	tooLate := friday.Booking{Time: friday.At(23, 30), Guests: 2, Courses: couple.Courses}
	evening.Bookings = []friday.Booking{tooLate, couple}

	// Both plates of the second course spoil while the first is being cleared.
	evening.House.Clearing = 13 * time.Minute
	report := must(friday.Play(evening))
	visit := report.Visits[1]
	same(t, visit.Seating, &friday.Seating{Time: at(19, 1, 10), Table: 2, Waiter: 1})
	same(t, report.Handovers, []friday.Handover{{Time: at(19, 30, 0), Table: 2, From: 1, To: 2}})
	same(t, []int{visit.Plates[1].Course, visit.Plates[2].Course, visit.Remakes[0].Course}, []int{0, 1, 1})
	same(t, report.Staff[1].Tasks[0].Booking, 1)
	totals := report.Totals
	same(t, []int{totals.UnservedCourses, totals.LostParties, totals.RemadePlates}, []int{2, 1, len(visit.Remakes)})
}

func TestATimesheetHasItsOvertime(t *testing.T) {
	report := must(friday.Play(supper().Without(1)))
	same(t, report.Staff[0].Overtime, report.Visits[0].Left-friday.At(19, 30))
}

func TestEachSettingReachesTheLibrary(t *testing.T) {
	play := func(change func(*friday.Evening)) friday.Report {
		evening := supper()
		change(&evening)
		return must(friday.Play(evening))
	}

	cold := play(func(e *friday.Evening) { e.Menu[0].StaysHot = 0 })
	same(t, cold.Totals.CooledPlates, 0)

	elsewhere := play(func(e *friday.Evening) {
		e.Stations = append(e.Stations, friday.Station{Name: "grill", Places: 1})
		e.Shifts[2].Stations = []string{"grill"}
	})
	same(t, elsewhere.Visits[0].Ending, friday.NoCook)

	// The second plate takes a trip of its own, which is late only in a house with little grace.
	oneByOne := play(func(e *friday.Evening) { e.House.Tray, e.House.Grace = 1, time.Minute })
	same(t, oneByOne.Visits[0].Courses[0].Delay, 65*time.Second)
	same(t, oneByOne.Totals.LateCourses, 1)
}

// The couple ask for Zoë, who is listed second. Both waiters are in all evening.
func regulars() friday.Evening {
	evening := supper()
	evening.Shifts[0].End, evening.Shifts[1].Start = friday.At(23, 0), friday.At(17, 0)
	evening.Bookings[0].Waiter = "Zoë"
	return evening
}

func TestABookingMayAskForAWaiter(t *testing.T) {
	for name, want := range map[string]struct{ waiter, missed int }{"Zoë": {1, 0}, "": {0, 0}, "Zoe": {0, 1}} {
		evening := regulars()
		evening.Bookings[0].Waiter = name
		report := must(friday.Play(evening))
		same(t, report.Visits[0].Seating.Waiter, want.waiter)
		same(t, report.Totals, friday.Totals{CooledPlates: 1, MissedRequests: want.missed})
	}

	var missed [3]int
	for _, absence := range must(friday.OneFewer(regulars())).Absences {
		missed[absence.Shift] = absence.Totals.MissedRequests
	}
	same(t, missed, [3]int{0, 1, 0})
}

func TestProblemsSayWhereAndWhy(t *testing.T) {
	for want, spoil := range map[string]func(*friday.Evening){
		`bookings[0]: orders the unknown dish "sole meunière"`: func(e *friday.Evening) { e.Menu = nil },
		`bookings[0]: 20ns isn't a whole number of seconds`:    func(e *friday.Evening) { e.Bookings[0].Courses[0].Eating = 20 },
		`shifts[1]: -1h0m0s is out of range`:                   func(e *friday.Evening) { e.Shifts[1].Start = -time.Hour },
		`shifts[2]: has the unknown role ""`:                   func(e *friday.Evening) { e.Shifts[2].Role = "" },
		`tables[0]: 65538 isn't between 0 and 65535`:           func(e *friday.Evening) { e.Tables[0].Seats = 65538 },
		`tables[0]: "\xff" isn't valid UTF-8`:                  func(e *friday.Evening) { e.Tables[0].Name = "\xff" },
		`bookings[0]: "\xff" isn't valid UTF-8`:                func(e *friday.Evening) { e.Bookings[0].Waiter = "\xff" },
		`house: has an errand that takes no time`:              func(e *friday.Evening) { e.House = friday.House{} },
	} {
		evening := supper()
		spoil(&evening)
		_, err := friday.OneFewer(evening)
		var problem *friday.Problem
		if !errors.As(err, &problem) || err.Error() != want {
			t.Errorf("got %v, want %s", err, want)
		}
		_, playErr := friday.Play(evening)
		same(t, playErr, err)
	}
}

func TestATimeThatGoCannotHoldIsAnError(t *testing.T) {
	const ages = math.MaxUint32 * time.Second
	evening := supper()
	evening.Bookings[0].Courses[0].Eating, evening.House.Clearing, evening.House.Billing = ages, ages, ages
	_, err := friday.OneFewer(evening)
	same(t, err.Error(), "friday: the evening lasts longer than a time.Duration can hold")
}

func TestGoroutinesMayCallAtOnce(t *testing.T) {
	evening := supper()
	evening.Bookings = slices.Repeat(evening.Bookings, 4)
	want, wantReport := must(friday.OneFewer(evening)), must(friday.Play(evening))

	var group sync.WaitGroup
	for range 8 {
		group.Add(1)
		go func() {
			defer group.Done()
			for range 20 {
				same(t, must(friday.OneFewer(evening)), want)
				same(t, must(friday.Play(evening)), wantReport)
				runtime.GC()
			}
		}()
	}
	group.Wait()
}
