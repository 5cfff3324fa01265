package friday_test

import (
	"errors"
	"reflect"
	"slices"
	"testing"
	"time"

	"onefewer/friday"
)

// steady has 20 Fridays with nobody early, late or absent, and no change of pace.
func steady() friday.Settings {
	settings := friday.DefaultSettings()
	settings.Fridays, settings.Early, settings.Late, settings.PacePercent, settings.NoShowPercent = 20, 0, 0, 0, 0
	return settings
}

func TestDefaultSettings(t *testing.T) {
	same(t, friday.DefaultSettings(), friday.Settings{
		Fridays: 100, Seed: 1, Early: 5 * time.Minute, Late: 10 * time.Minute, PacePercent: 20, NoShowPercent: 5,
		DelayAllowance: 2 * time.Minute, OvertimeAllowance: 30 * time.Minute,
	})
}

func TestASteadyFridayIsTheEveningWithItsShiftsShuffled(t *testing.T) {
	evening := supper()
	evening.Tables = append(evening.Tables, friday.Table{Name: "long", Seats: 8, X: -1, Y: 4})
	evening.Stations[0].Places = 3
	evening.Menu = append(evening.Menu, friday.Dish{Name: "salad", Steps: evening.Menu[0].Steps, HoldLimit: time.Hour})
	evening.Bookings[0].Guests = 5

	for number := range 20 {
		full := must(friday.OneFriday(evening, steady(), number))
		for i, shift := range evening.Shifts {
			at := slices.IndexFunc(full.Shifts, func(s friday.Shift) bool { return reflect.DeepEqual(s, shift) })
			same(t, must(friday.OneFridayWithout(evening, steady(), number, i)), full.Without(at))
		}
		same(t, len(full.Shifts), len(evening.Shifts))
		full.Shifts = evening.Shifts
		same(t, full, evening)
	}
}

func TestEachKindOfLuckReachesTheLibrary(t *testing.T) {
	// This gives the couple's arrival and eating time on each Friday that they come.
	draw := func(change func(*friday.Settings)) (times, eating []time.Duration) {
		settings := steady()
		change(&settings)
		for number := range settings.Fridays {
			for _, booking := range must(friday.OneFriday(supper(), settings, number)).Bookings {
				times, eating = append(times, booking.Time), append(eating, booking.Courses[0].Eating)
			}
		}
		return times, eating
	}
	span := func(times []time.Duration) []time.Duration {
		return []time.Duration{slices.Min(times), slices.Max(times)}
	}

	times, eating := draw(func(s *friday.Settings) {
		s.Fridays, s.Early, s.Late, s.PacePercent = 200, 2*time.Second, 3*time.Second, 5
	})
	same(t, span(times), []time.Duration{at(18, 59, 58), at(19, 0, 3)})
	same(t, span(eating), []time.Duration{19 * time.Minute, 21 * time.Minute})

	times, _ = draw(func(s *friday.Settings) { s.NoShowPercent = 100 })
	same(t, len(times), 0)

	times, _ = draw(func(s *friday.Settings) { s.Late = time.Hour })
	others, _ := draw(func(s *friday.Settings) { s.Late, s.Seed = time.Hour, s.Seed+1<<40 })
	same(t, slices.Equal(times, others), false)
}

func refused(t *testing.T, err error, want string) {
	t.Helper()
	var problem *friday.Problem
	if !errors.As(err, &problem) || err.Error() != want {
		t.Errorf("got %v, want %s", err, want)
	}
}

func TestBadSettingsSayWhereAndWhy(t *testing.T) {
	for want, spoil := range map[string]func(*friday.Settings){
		`settings.fridays: 0 isn't between 1 and 10000`:                    func(s *friday.Settings) { s.Fridays = 0 },
		`settings.fridays: 4294967297 isn't between 1 and 10000`:           func(s *friday.Settings) { s.Fridays = 1<<32 + 1 },
		`settings.no_shows: 101 isn't between 0 and 100`:                   func(s *friday.Settings) { s.NoShowPercent = 101 },
		`settings.pace: -1 isn't between 0 and 100`:                        func(s *friday.Settings) { s.PacePercent = -1 },
		`settings.early: -1s is out of range`:                              func(s *friday.Settings) { s.Early = -time.Second },
		`settings.late: 10ns isn't a whole number of seconds`:              func(s *friday.Settings) { s.Late = 10 },
		`settings.delay_allowance: -1m0s is out of range`:                  func(s *friday.Settings) { s.DelayAllowance = -time.Minute },
		`settings.overtime_allowance: 1ms isn't a whole number of seconds`: func(s *friday.Settings) { s.OvertimeAllowance = time.Millisecond },
		`bookings[0]: could arrive before the day begins`:                  func(s *friday.Settings) { s.Early = at(19, 0, 1) },
	} {
		settings := steady()
		spoil(&settings)
		_, err := friday.OneFriday(supper(), settings, 0)
		refused(t, err, want)
	}
}

func TestAFridayOrAShiftThatDoesNotExistIsRefused(t *testing.T) {
	_, err := friday.OneFriday(supper(), steady(), 20)
	refused(t, err, "friday: 20 isn't between 0 and 19")
	_, err = friday.OneFridayWithout(supper(), steady(), 0, 3)
	refused(t, err, "shifts[3]: doesn't exist")
	_, err = friday.OneFridayWithout(supper(), steady(), 0, -1)
	refused(t, err, "shifts[-1]: doesn't exist")
}
