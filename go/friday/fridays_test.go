package friday_test

import (
	"errors"
	"reflect"
	"slices"
	"sync"
	"testing"
	"time"

	"onefewer/friday"
)

// steady has 20 Fridays with nobody early, late or absent, and no change of pace.
func steady() friday.Settings {
	settings := friday.DefaultSettings()
	settings.Fridays, settings.Early, settings.Late, settings.PacePercent, settings.NoShowPercent = 20, 0, 0, 0, 0
	return settings
}

func TestDefaultSettings(t *testing.T) {
	same(t, friday.DefaultSettings(), friday.Settings{
		Fridays: 100, Seed: 1, Early: 5 * time.Minute, Late: 10 * time.Minute, PacePercent: 20, NoShowPercent: 5,
		DelayAllowance: 2 * time.Minute, OvertimeAllowance: 30 * time.Minute,
	})
}

func TestASteadyFridayIsTheEveningWithItsShiftsShuffled(t *testing.T) {
	evening := supper()
	evening.Tables = append(evening.Tables, friday.Table{Name: "long", Seats: 8, X: -1, Y: 4})
	evening.Stations[0].Places = 3
	evening.Menu = append(evening.Menu, friday.Dish{Name: "salad", Steps: evening.Menu[0].Steps, HoldLimit: time.Hour})
	evening.Bookings[0].Guests = 5

	for number := range 20 {
		full := must(friday.OneFriday(evening, steady(), number))
		for i, shift := range evening.Shifts {
			at := slices.IndexFunc(full.Shifts, func(s friday.Shift) bool { return reflect.DeepEqual(s, shift) })
			same(t, must(friday.OneFridayWithout(evening, steady(), number, i)), full.Without(at))
		}
		same(t, len(full.Shifts), len(evening.Shifts))
		full.Shifts = evening.Shifts
		same(t, full, evening)
	}
}

func TestARequestHoldsOverManyFridays(t *testing.T) {
	same(t, must(friday.OneFriday(regulars(), steady(), 3)).Bookings, regulars().Bookings)

	var missed [3]int
	for _, cut := range must(friday.ManyFridays(regulars(), steady())).Cuts {
		for _, outcome := range cut.Trial.Fridays {
			missed[cut.Shift] += outcome.Totals.MissedRequests
		}
	}
	same(t, missed, [3]int{0, 20, 0})
}

func TestEachKindOfLuckReachesTheLibrary(t *testing.T) {
	// This gives the couple's arrival and eating time on each Friday that they come.
	draw := func(change func(*friday.Settings)) (times, eating []time.Duration) {
		settings := steady()
		change(&settings)
		for number := range settings.Fridays {
			for _, booking := range must(friday.OneFriday(supper(), settings, number)).Bookings {
				times, eating = append(times, booking.Time), append(eating, booking.Courses[0].Eating)
			}
		}
		return times, eating
	}
	span := func(times []time.Duration) []time.Duration {
		return []time.Duration{slices.Min(times), slices.Max(times)}
	}

	times, eating := draw(func(s *friday.Settings) {
		s.Fridays, s.Early, s.Late, s.PacePercent = 200, 2*time.Second, 3*time.Second, 5
	})
	same(t, span(times), []time.Duration{at(18, 59, 58), at(19, 0, 3)})
	same(t, span(eating), []time.Duration{19 * time.Minute, 21 * time.Minute})

	times, _ = draw(func(s *friday.Settings) { s.NoShowPercent = 100 })
	same(t, len(times), 0)

	times, _ = draw(func(s *friday.Settings) { s.Late = time.Hour })
	others, _ := draw(func(s *friday.Settings) { s.Late, s.Seed = time.Hour, s.Seed+1<<40 })
	same(t, slices.Equal(times, others), false)
}

func refused(t *testing.T, err error, want string) {
	t.Helper()
	var problem *friday.Problem
	if !errors.As(err, &problem) || err.Error() != want {
		t.Errorf("got %v, want %s", err, want)
	}
}

func TestBadSettingsSayWhereAndWhy(t *testing.T) {
	for want, spoil := range map[string]func(*friday.Settings){
		`settings.fridays: 0 isn't between 1 and 10000`:                    func(s *friday.Settings) { s.Fridays = 0 },
		`settings.fridays: 4294967297 isn't between 1 and 10000`:           func(s *friday.Settings) { s.Fridays = 1<<32 + 1 },
		`settings.no_shows: 101 isn't between 0 and 100`:                   func(s *friday.Settings) { s.NoShowPercent = 101 },
		`settings.pace: -1 isn't between 0 and 100`:                        func(s *friday.Settings) { s.PacePercent = -1 },
		`settings.early: -1s is out of range`:                              func(s *friday.Settings) { s.Early = -time.Second },
		`settings.late: 10ns isn't a whole number of seconds`:              func(s *friday.Settings) { s.Late = 10 },
		`settings.delay_allowance: -1m0s is out of range`:                  func(s *friday.Settings) { s.DelayAllowance = -time.Minute },
		`settings.overtime_allowance: 1ms isn't a whole number of seconds`: func(s *friday.Settings) { s.OvertimeAllowance = time.Millisecond },
		`bookings[0]: could arrive before the day begins`:                  func(s *friday.Settings) { s.Early = at(19, 0, 1) },
	} {
		settings := steady()
		spoil(&settings)
		_, err := friday.OneFriday(supper(), settings, 0)
		refused(t, err, want)
		_, err = friday.ManyFridays(supper(), settings)
		refused(t, err, want)
	}
}

func TestAFridayOrAShiftThatDoesNotExistIsRefused(t *testing.T) {
	_, err := friday.OneFriday(supper(), steady(), 20)
	refused(t, err, "friday: 20 isn't between 0 and 19")
	_, err = friday.OneFridayWithout(supper(), steady(), 0, 3)
	refused(t, err, "shifts[3]: doesn't exist")
	_, err = friday.OneFridayWithout(supper(), steady(), 0, -1)
	refused(t, err, "shifts[-1]: doesn't exist")
}

func TestManyFridaysGivesTheWholeOutlook(t *testing.T) {
	trial := func(totals friday.Totals, lostGuests int) friday.Trial {
		outcome := friday.Outcome{Totals: totals, Guests: 2, LostGuests: lostGuests}
		return friday.Trial{Fridays: slices.Repeat([]friday.Outcome{outcome}, 20), AverageGuestMinutes: totals.GuestMinutes}
	}
	same(t, must(friday.ManyFridays(supper(), steady())), friday.Outlook{
		FullRota: trial(friday.Totals{CooledPlates: 1}, 0),
		Cuts: []friday.Cut{{
			Shift:             2,
			Trial:             trial(friday.Totals{GuestMinutes: 90, UnservedCourses: 1, LostParties: 1}, 2),
			AddedGuestMinutes: friday.AddedDelay{Average: 90, Low: 90, High: 90},
			Spoiled:           friday.Spoiled{InAll: 20, ByDelay: 20, ByLostGuests: 20},
			Verdict:           friday.Needed,
		}, {
			Shift:             0,
			Trial:             trial(friday.Totals{GuestMinutes: 49.5, LateCourses: 1, CooledPlates: 1}, 0),
			AddedGuestMinutes: friday.AddedDelay{Average: 49.5, Low: 49.5, High: 49.5},
			Spoiled:           friday.Spoiled{InAll: 20, ByDelay: 20},
			Verdict:           friday.Needed,
		}, {
			Shift:   1,
			Trial:   trial(friday.Totals{CooledPlates: 1, Overtime: 14*time.Minute + 35*time.Second}, 0),
			Verdict: friday.SafeToCut,
		}},
	})
}

func TestEachAllowanceReachesTheLibrary(t *testing.T) {
	settings := steady()
	settings.DelayAllowance, settings.OvertimeAllowance = 25*time.Minute, 14*time.Minute
	cuts := must(friday.ManyFridays(supper(), settings)).Cuts
	same(t, cuts[1].Spoiled, friday.Spoiled{})
	same(t, cuts[2].Spoiled, friday.Spoiled{InAll: 20, ByOvertime: 20})
}

// On steady Fridays, a range's ends and its average are all the same, and the worst Friday is 0.
func TestFiguresThatVaryReachGo(t *testing.T) {
	settings := steady()
	settings.Fridays, settings.NoShowPercent, settings.Seed = 100, 70, 2
	outlook := must(friday.ManyFridays(supper(), settings))
	came, first := 0, slices.IndexFunc(outlook.FullRota.Fridays, func(o friday.Outcome) bool { return o.Guests > 0 })
	for _, outcome := range outlook.FullRota.Fridays {
		came += outcome.Guests / 2
	}
	average := float64(came*5400) / 100 / 60
	same(t, first > 0, true)
	same(t, outlook.Cuts[0].AddedGuestMinutes, friday.AddedDelay{Average: average, High: 90, WorstFriday: first})
	same(t, outlook.Cuts[0].Verdict, friday.TooCloseToCall)

	needs := must(friday.ManyFridays(supper().Without(2), settings)).Needs
	same(t, needs[0], friday.AverageNeed{Role: friday.Cook, Start: at(19, 0, 0), SavedGuestMinutes: average, FridaysHelped: came})
}

func TestGoroutinesGetTheSameFridays(t *testing.T) {
	evening, settings := supper(), friday.DefaultSettings()
	evening.Bookings = slices.Repeat(evening.Bookings, 4)
	want := must(friday.ManyFridays(evening, settings))

	var group sync.WaitGroup
	for range 8 {
		group.Add(1)
		go func() {
			defer group.Done()
			same(t, must(friday.ManyFridays(evening, settings)), want)
		}()
	}
	group.Wait()
}

func TestTheMostFridays(t *testing.T) {
	settings := friday.DefaultSettings()
	settings.Fridays = 10_000
	outlook := must(friday.ManyFridays(supper(), settings))
	last := must(friday.Play(must(friday.OneFriday(supper(), settings, 9_999))))
	same(t, len(outlook.FullRota.Fridays), 10_000)
	same(t, outlook.FullRota.Fridays[9_999].Totals, last.Totals)
}
