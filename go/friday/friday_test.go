package friday_test

import (
	"errors"
	"math"
	"reflect"
	"runtime"
	"slices"
	"sync"
	"testing"
	"time"

	"onefewer/friday"
)

// A couple have fish at seven. One waiter takes over from the other while they eat.
func supper() friday.Evening {
	return friday.Evening{
		Tables:   []friday.Table{{Name: "window", Seats: 2, X: 7, Y: -3}},
		Stations: []friday.Station{{Name: "stove", Places: 2}},
		Menu: []friday.Dish{{
			Name:      "sole meunière",
			Steps:     []friday.Step{{Station: "stove", HandsOn: time.Minute, Unattended: 3 * time.Minute}},
			HoldLimit: 5 * time.Minute,
			StaysHot:  90 * time.Second,
		}},
		Bookings: []friday.Booking{{
			Name: "Okafor", Time: friday.At(19, 0), Guests: 2,
			Courses: []friday.Course{{Dishes: []string{"sole meunière", "sole meunière"}, Eating: 20 * time.Minute}},
		}},
		Shifts: []friday.Shift{
			{Person: "Wu", Role: friday.Waiter, Start: friday.At(17, 0), End: friday.At(19, 30)},
			{Person: "Zoë", Role: friday.Waiter, Start: friday.At(19, 30), End: friday.At(23, 0)},
			{Person: "Al", Role: friday.Cook, Start: friday.At(17, 0), End: friday.At(23, 0), Stations: []string{"stove"}},
		},
		House: friday.DefaultHouse(),
	}
}

func same(t *testing.T, got, want any) {
	t.Helper()
	if !reflect.DeepEqual(got, want) {
		t.Errorf("got  %+v\nwant %+v", got, want)
	}
}

func must[T any](value T, err error) T {
	if err != nil {
		panic(err)
	}
	return value
}

func TestDefaultHouse(t *testing.T) {
	same(t, friday.DefaultHouse(), friday.House{
		Seating: time.Minute, Ordering: 150 * time.Second, PickingUp: 15 * time.Second,
		Serving: 30 * time.Second, Clearing: time.Minute, Billing: 3 * time.Minute,
		DroppingOff: 15 * time.Second, Tray: 6, Choosing: 5 * time.Minute, FirstCourse: 20 * time.Minute,
		Pause: 8 * time.Minute, Grace: 5 * time.Minute, Patience: 45 * time.Minute,
	})
}

func TestOneFewerRanksTheShifts(t *testing.T) {
	comparison := must(friday.OneFewer(supper()))
	same(t, comparison.FullRota, friday.Totals{CooledPlates: 1})
	same(t, comparison.Absences, []friday.Absence{
		{Shift: 2, AddedGuestMinutes: 90, Totals: friday.Totals{GuestMinutes: 90, UnservedCourses: 1, LostParties: 1}},
		{Shift: 0, AddedGuestMinutes: 49.5, Totals: friday.Totals{GuestMinutes: 49.5, LateCourses: 1, CooledPlates: 1}},
		{Shift: 1, Totals: friday.Totals{CooledPlates: 1, Overtime: 14*time.Minute + 35*time.Second}},
	})
}

func TestProblemsSayWhereAndWhy(t *testing.T) {
	for want, spoil := range map[string]func(*friday.Evening){
		`bookings[0]: orders the unknown dish "sole meunière"`: func(e *friday.Evening) { e.Menu = nil },
		`bookings[0]: 20ns isn't a whole number of seconds`:    func(e *friday.Evening) { e.Bookings[0].Courses[0].Eating = 20 },
		`shifts[1]: -1h0m0s is out of range`:                   func(e *friday.Evening) { e.Shifts[1].Start = -time.Hour },
		`shifts[2]: has the unknown role ""`:                   func(e *friday.Evening) { e.Shifts[2].Role = "" },
		`tables[0]: 65538 isn't between 0 and 65535`:           func(e *friday.Evening) { e.Tables[0].Seats = 65538 },
		`tables[0]: "\xff" isn't valid UTF-8`:                  func(e *friday.Evening) { e.Tables[0].Name = "\xff" },
		`house: has an errand that takes no time`:              func(e *friday.Evening) { e.House = friday.House{} },
	} {
		evening := supper()
		spoil(&evening)
		_, err := friday.OneFewer(evening)
		var problem *friday.Problem
		if !errors.As(err, &problem) || err.Error() != want {
			t.Errorf("got %v, want %s", err, want)
		}
	}
}

func TestATimeThatGoCannotHoldIsAnError(t *testing.T) {
	const ages = math.MaxUint32 * time.Second
	evening := supper()
	evening.Bookings[0].Courses[0].Eating, evening.House.Clearing, evening.House.Billing = ages, ages, ages
	_, err := friday.OneFewer(evening)
	same(t, err.Error(), "friday: the evening lasts longer than a time.Duration can hold")
}

func TestGoroutinesMayCallAtOnce(t *testing.T) {
	evening := supper()
	evening.Bookings = slices.Repeat(evening.Bookings, 4)
	want := must(friday.OneFewer(evening))

	var group sync.WaitGroup
	for range 8 {
		group.Add(1)
		go func() {
			defer group.Done()
			for range 20 {
				same(t, must(friday.OneFewer(evening)), want)
				runtime.GC()
			}
		}()
	}
	group.Wait()
}
