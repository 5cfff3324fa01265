package friday

// #include "library.h"
import "C"

import (
	"errors"
	"math"
	"time"
	"unsafe"
)

var errTooLong = errors.New("friday: the evening lasts longer than a time.Duration can hold")

// duration panics with errTooLong, which call turns into its error.
func duration[T C.int64_t | C.uint32_t](seconds T) time.Duration {
	if int64(seconds) > math.MaxInt64/int64(time.Second) {
		panic(errTooLong)
	}
	return time.Duration(seconds) * time.Second
}

func minutes[T C.int64_t | C.double](seconds T) float64 { return float64(seconds) / 60 }

func decodeText(in C.friday_Text) string {
	return string(unsafe.Slice((*byte)(unsafe.Pointer(in.data)), in.size))
}

func decodeList[T, U any](data *T, size C.size_t, decode func(T) U) []U {
	var out []U
	for _, item := range unsafe.Slice(data, size) {
		out = append(out, decode(item))
	}
	return out
}

func decodeProblem(in C.friday_Problem) *Problem {
	return &Problem{Place: decodeText(in.place), Reason: decodeText(in.reason)}
}

func decodeHouse(in C.friday_House) House {
	return House{
		Seating:     duration(in.seating),
		Ordering:    duration(in.ordering),
		PickingUp:   duration(in.picking_up),
		Serving:     duration(in.serving),
		Clearing:    duration(in.clearing),
		Billing:     duration(in.billing),
		DroppingOff: duration(in.dropping_off),
		Tray:        int(in.tray),
		Choosing:    duration(in.choosing),
		FirstCourse: duration(in.first_course),
		Pause:       duration(in.pause),
		Grace:       duration(in.grace),
		Patience:    duration(in.patience),
	}
}

func decodeSettings(in C.friday_Settings) Settings {
	return Settings{
		Fridays:           int(in.fridays),
		Seed:              int64(in.luck.seed),
		Early:             duration(in.luck.early),
		Late:              duration(in.luck.late),
		PacePercent:       int(in.luck.pace),
		NoShowPercent:     int(in.luck.no_shows),
		DelayAllowance:    duration(in.allowance.delay),
		OvertimeAllowance: duration(in.allowance.overtime),
	}
}

func decodeEvening(in C.friday_Evening) Evening {
	return Evening{
		Tables:   decodeList(in.tables.data, in.tables.size, decodeTable),
		Stations: decodeList(in.stations.data, in.stations.size, decodeStation),
		Menu:     decodeList(in.menu.data, in.menu.size, decodeDish),
		Bookings: decodeList(in.bookings.data, in.bookings.size, decodeBooking),
		Shifts:   decodeList(in.shifts.data, in.shifts.size, decodeShift),
		House:    decodeHouse(in.house),
	}
}

func decodeTable(in C.friday_Table) Table {
	return Table{Name: decodeText(in.name), Seats: int(in.seats), X: int(in.spot.x), Y: int(in.spot.y)}
}

func decodeStation(in C.friday_Station) Station {
	return Station{Name: decodeText(in.name), Places: int(in.places)}
}

func decodeDish(in C.friday_Dish) Dish {
	out := Dish{
		Name:      decodeText(in.name),
		Steps:     decodeList(in.steps.data, in.steps.size, decodeStep),
		HoldLimit: duration(in.hold_limit),
	}
	if in.stays_hot.is_some {
		out.StaysHot = duration(in.stays_hot.value)
	}
	return out
}

func decodeStep(in C.friday_Step) Step {
	return Step{Station: decodeText(in.station), HandsOn: duration(in.hands_on), Unattended: duration(in.unattended)}
}

func decodeBooking(in C.friday_Booking) Booking {
	return Booking{
		Name:    decodeText(in.name),
		Time:    duration(in.time),
		Guests:  int(in.guests),
		Courses: decodeList(in.courses.data, in.courses.size, decodeBookedCourse),
		Waiter:  decodeText(in.waiter),
	}
}

func decodeBookedCourse(in C.friday_Course) Course {
	return Course{Dishes: decodeList(in.dishes.data, in.dishes.size, decodeText), Eating: duration(in.eating)}
}

func decodeShift(in C.friday_Shift) Shift {
	return Shift{
		Person:   decodeText(in.person),
		Role:     roles[in.role],
		Start:    duration(in.start),
		End:      duration(in.end),
		Stations: decodeList(in.stations.data, in.stations.size, decodeText),
	}
}

func decodeTotals(in C.friday_Totals) Totals {
	return Totals{
		GuestMinutes:    minutes(in.guest_delay),
		LateCourses:     int(in.late_courses),
		UnservedCourses: int(in.unserved_courses),
		LostParties:     int(in.lost_parties),
		CooledPlates:    int(in.cooled_plates),
		RemadePlates:    int(in.remade_plates),
		Overtime:        duration(in.overtime),
		MissedRequests:  int(in.missed_requests),
	}
}

func decodeComparison(in C.friday_Comparison) Comparison {
	return Comparison{
		FullRota: decodeTotals(in.full_rota),
		Absences: decodeList(in.absences.data, in.absences.size, decodeAbsence),
	}
}

func decodeAbsence(in C.friday_Absence) Absence {
	return Absence{Shift: int(in.shift), Totals: decodeTotals(in.totals), AddedGuestMinutes: minutes(in.added_delay)}
}

func decodeOutlook(in C.friday_Outlook) Outlook {
	return Outlook{
		FullRota: decodeTrial(in.full_rota),
		Cuts:     decodeList(in.cuts.data, in.cuts.size, decodeCut),
		Needs:    decodeList(in.needs.data, in.needs.size, decodeAverageNeed),
	}
}

func decodeTrial(in C.friday_Trial) Trial {
	return Trial{
		Fridays:             decodeList(in.fridays.data, in.fridays.size, decodeOutcome),
		AverageGuestMinutes: minutes(in.average_delay),
	}
}

func decodeOutcome(in C.friday_Outcome) Outcome {
	return Outcome{Totals: decodeTotals(in.totals), Guests: int(in.guests), LostGuests: int(in.lost_guests)}
}

func decodeCut(in C.friday_Cut) Cut {
	added, spoiled := in.added_delay, in.spoiled
	return Cut{
		Shift: int(in.shift),
		Trial: decodeTrial(in.trial),
		AddedGuestMinutes: AddedDelay{
			Average:     minutes(added.average),
			Low:         minutes(added.low),
			High:        minutes(added.high),
			WorstFriday: int(added.worst_friday),
		},
		Spoiled: Spoiled{
			InAll:        int(spoiled.in_all),
			ByDelay:      int(spoiled.by_delay),
			ByLostGuests: int(spoiled.by_lost_guests),
			ByOvertime:   int(spoiled.by_overtime),
		},
		Verdict: verdicts[in.verdict],
	}
}

func decodeAverageNeed(in C.friday_AverageNeed) AverageNeed {
	return AverageNeed{
		Role:              roles[in.role],
		Start:             duration(in.start),
		SavedGuestMinutes: minutes(in.delay_saved),
		FridaysHelped:     int(in.fridays_helped),
	}
}

var verdicts = map[C.friday_Verdict]Verdict{
	C.friday_Verdict_safe_to_cut:       SafeToCut,
	C.friday_Verdict_too_close_to_call: TooCloseToCall,
	C.friday_Verdict_needed:            Needed,
}

var roles = map[C.friday_Role]Role{C.friday_Role_cook: Cook, C.friday_Role_waiter: Waiter}

var endings = map[C.friday_Ending]Ending{
	C.friday_Ending_finished:     Finished,
	C.friday_Ending_never_seated: NeverSeated,
	C.friday_Ending_walked_out:   WalkedOut,
	C.friday_Ending_no_cook:      NoCook,
}

var works = map[C.friday_Work]Work{
	C.friday_Work_cook:       WorkCook,
	C.friday_Work_seat:       WorkSeat,
	C.friday_Work_take_order: WorkTakeOrder,
	C.friday_Work_pick_up:    WorkPickUp,
	C.friday_Work_serve:      WorkServe,
	C.friday_Work_clear:      WorkClear,
	C.friday_Work_bill:       WorkBill,
	C.friday_Work_drop_off:   WorkDropOff,
}

func decodeReport(in C.friday_Report) Report {
	service := in.service
	return Report{
		Totals:    decodeTotals(in.totals),
		Needs:     decodeList(in.needs.data, in.needs.size, decodeNeed),
		Visits:    decodeList(service.visits.data, service.visits.size, decodeVisit),
		Staff:     decodeList(service.staff.data, service.staff.size, decodeTimesheet),
		Handovers: decodeList(service.handovers.data, service.handovers.size, decodeHandover),
	}
}

func decodeNeed(in C.friday_Need) Need {
	return Need{Role: roles[in.role], Start: duration(in.start), SavedGuestMinutes: minutes(in.delay_saved)}
}

func decodeVisit(in C.friday_Visit) Visit {
	out := Visit{
		Ending:  endings[in.ending],
		Left:    duration(in.left),
		Courses: decodeList(in.courses.data, in.courses.size, decodeCourse),
		Plates:  decodeList(in.plates.data, in.plates.size, decodePlate),
		Remakes: decodeList(in.remakes.data, in.remakes.size, decodeRemake),
	}
	if in.seating.is_some {
		seating := in.seating.value
		out.Seating = &Seating{Time: duration(seating.time), Table: int(seating.table), Waiter: int(seating.waiter)}
	}
	return out
}

func decodeCourse(in C.friday_CourseResult) CourseResult {
	return CourseResult{
		Due:     optionalTime(in.due),
		Served:  optionalTime(in.served),
		Cleared: optionalTime(in.cleared),
		Delay:   duration(in.delay),
	}
}

func optionalTime(in C.friday_IntOrNone) *time.Duration {
	if !in.is_some {
		return nil
	}
	value := duration(in.value)
	return &value
}

func decodePlate(in C.friday_ServedPlate) Plate {
	return Plate{
		Course:     int(in.course),
		Dish:       decodeText(in.dish),
		StepStarts: decodeList(in.step_starts.data, in.step_starts.size, duration),
		Ready:      duration(in.ready),
		Spoils:     duration(in.spoils),
		PickedUp:   duration(in.picked_up),
		Served:     duration(in.served),
		HasCooled:  bool(in.has_cooled),
	}
}

// decodeRemake leaves out the times of the plate's steps, which are there for the library's own checks.
func decodeRemake(in C.friday_Remake) Remake {
	return Remake{Course: int(in.course), Dish: decodeText(in.dish), Ready: duration(in.ready), Binned: duration(in.binned)}
}

func decodeTimesheet(in C.friday_Timesheet) Timesheet {
	return Timesheet{
		Person:   decodeText(in.person),
		Tasks:    decodeList(in.tasks.data, in.tasks.size, decodeTask),
		Overtime: duration(in.overtime),
	}
}

func decodeTask(in C.friday_Task) Task {
	return Task{Start: duration(in.start), End: duration(in.end), Work: works[in.work], Booking: int(in.booking)}
}

// decodeHandover leaves out the booking, which is there for the library's own checks.
func decodeHandover(in C.friday_Handover) Handover {
	return Handover{Time: duration(in.time), Table: int(in.table), From: int(in.from), To: int(in.to)}
}
