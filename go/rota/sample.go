package main

import (
	"fmt"
	"time"

	"onefewer/friday"
)

// sampleFriday stands in for what a scheduling program would read from its own records.
func sampleFriday() friday.Evening {
	at := friday.At
	return friday.Evening{
		Tables: sampleTables(),
		Stations: []friday.Station{
			{Name: "grill", Places: 8},
			{Name: "stove", Places: 8},
			{Name: "oven", Places: 8},
			{Name: "larder", Places: 4},
		},
		Menu:     sampleMenu(),
		Bookings: sampleBookings(),
		Shifts: []friday.Shift{
			{Person: "Marco", Role: friday.Cook, Start: at(17, 0), End: at(23, 30)},
			{Person: "Priya", Role: friday.Cook, Start: at(17, 0), End: at(23, 0), Stations: []string{"grill", "stove", "oven"}},
			{Person: "Jonas", Role: friday.Cook, Start: at(18, 30), End: at(22, 0)},
			{Person: "Lena", Role: friday.Cook, Start: at(17, 30), End: at(23, 0), Stations: []string{"larder", "oven"}},
			{Person: "Ana", Role: friday.Waiter, Start: at(17, 0), End: at(21, 0)},
			{Person: "Ben", Role: friday.Waiter, Start: at(18, 0), End: at(23, 30)},
			{Person: "Chloe", Role: friday.Waiter, Start: at(19, 0), End: at(23, 0)},
			{Person: "Dev", Role: friday.Waiter, Start: at(17, 0), End: at(19, 0)},
		},
		House: friday.DefaultHouse(),
	}
}

func sampleTables() (tables []friday.Table) {
	for i, seats := range []int{2, 2, 2, 2, 2, 2, 2, 2, 4, 4, 4, 4, 4, 4, 4, 4, 6, 6} {
		tables = append(tables, friday.Table{Name: fmt.Sprint(i + 1), Seats: seats, X: 5 + i%6*3, Y: i/6*4 - 4})
	}
	return tables
}

func sampleMenu() []friday.Dish {
	step := func(station string, handsOn, unattended time.Duration) friday.Step {
		return friday.Step{Station: station, HandsOn: handsOn * time.Second, Unattended: unattended * time.Second}
	}
	dish := func(name string, holdLimit, staysHot time.Duration, steps ...friday.Step) friday.Dish {
		return friday.Dish{Name: name, Steps: steps, HoldLimit: holdLimit * time.Minute, StaysHot: staysHot * time.Minute}
	}

	// A dish's times are in minutes, and a step's are in seconds.
	return []friday.Dish{
		dish("soup", 12, 7, step("stove", 30, 150), step("stove", 30, 0)),
		dish("scallops", 7, 4, step("stove", 120, 0)),
		dish("salad", 20, 0, step("larder", 90, 0)),
		dish("steak", 9, 5, step("grill", 60, 480), step("grill", 60, 0)),
		dish("sea bass", 8, 4, step("stove", 90, 0), step("oven", 15, 360), step("stove", 45, 0)),
		dish("risotto", 9, 6, step("stove", 90, 300), step("stove", 90, 0)),
		dish("fondant", 8, 5, step("oven", 30, 540), step("larder", 45, 0)),
		dish("sorbet", 7, 0, step("larder", 45, 0)),
	}
}

func sampleBookings() (bookings []friday.Booking) {
	// The sizes of the parties that are booked in each quarter of an hour from 17:30.
	for quarter, sizes := range [][]int{
		{2}, {4}, {2, 2}, {3}, {2, 4}, {6, 2}, {4, 2, 2}, {4, 3}, {2, 5, 4}, {2, 4}, {2, 2}, {4}, {2, 3}, {2}, {4, 2},
	} {
		for _, guests := range sizes {
			n := len(bookings)
			course := func(eating time.Duration, choices ...string) friday.Course {
				course := friday.Course{Eating: eating}
				for guest := range guests {
					course.Dishes = append(course.Dishes, choices[(n+guest)%len(choices)])
				}
				return course
			}

			courses := []friday.Course{
				course(12*time.Minute, "soup", "scallops", "salad"),
				course(22*time.Minute, "steak", "sea bass", "risotto"),
			}
			if n%3 != 0 {
				courses = append(courses, course(10*time.Minute, "fondant", "sorbet"))
			}
			bookings = append(bookings, friday.Booking{
				Name: fmt.Sprint("party ", n+1), Time: friday.At(17, 30+15*quarter), Guests: guests, Courses: courses,
			})
		}
	}
	return bookings
}
