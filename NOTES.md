# Notes

## Rules that must always hold
1. A table's next course is never served before the last is cleared, even when the last was another party's.
2. Nobody does two hands-on tasks at once.
3. A departing waiter's open tables each pass to exactly one colleague.
4. No dish reaches a table after standing longer than its hold limit, whether between two steps or at the pass. One that's held too long at the pass is remade.
5. Two parties never share a table, and a station never holds more dishes than it has places.
6. Every booking is in the report, and a course that never came counts as the worst delay.
7. No dish is given up for lack of a cook while it still fits around the work already planned. Its own ticket's other dishes count as planned once they're booked.
8. A waiter never takes one of a course's plates and leaves behind a ready one that spoils sooner, unless a colleague is already fetching it.
9. Over many Fridays, every rota faces the same guests. A Friday's guests and their order never depend on the rota, the allowances, or how many Fridays are played.
10. Each Friday's totals are exactly what playing that Friday by itself gives.
11. A shift is never "safe to cut" if cutting it loses more guests on over a tenth of the Fridays.
12. While the waiter that a party asked for is on a waiting shift, nobody else starts to seat it.
13. Writing a cook's shift as two that touch, with the same stations, changes no visit.
14. A waiter with nothing else to do never lets a complete course spoil just because of the walk to the pass.
15. A party that has the kitchen to itself never loses its dinner to a cook who only starts after it would have walked out.

## Other rules
These are the rules that neither SPEC.md nor README.md gives.

**Delays**
- The first course is due a set time after the booking, so a wait for a table counts as delay. Each other course is due a set pause after the one before was eaten, so no delay is counted twice. A course is served when its last plate arrives.
- A party leaves when a course is overdue by the house's patience, and its unstarted cooking is canceled.
- Nothing in a play is random: guests come on time, and order what the booking says. Ties between people, tables or parties go by their order in the evening's lists.

**Seating**
- A party is seated at the smallest free table that it fits. One that has no table yet doesn't hold up the others. Tables aren't joined.
- A larger table than a party needs is only kept from it if the forecast says that a party whose best fit is that size, at the door or due before its stay ends, would then find none of that size.
- In the forecast, a stay is the time to the first course, the eating, the pauses, one clearing and the bill. It runs from when a waiter set out to seat the party, or else from its booked time, or from now if it's at the door. A table that's still taken when that time is up is overdue.
- A table with no plates on it is free as soon as its party leaves. If there are any, even part of a course, nobody starts to seat another party there until a waiter has finished clearing them.

**Asking for a waiter**
- A request only decides who seats the party, and goes by who is on shift as someone sets out to do so. So a party that's still at the door becomes its waiter's when their shift starts, and anyone's when it ends, even if they stay on. Its table never moves to that waiter later because it asked for them.
- The party takes its usual turn among its waiter's errands, and its delay and patience count as usual. If they're free and seating it is their next errand, they set out before any colleague chooses one, so it doesn't lose its table to a later party. If a colleague is about to give that table away, it also goes ahead of a job at a table that's nobody's.

**Clearing up after a party that left**
- It's an ordinary clearing of the plates that are really there, with the usual time, tray limit and dropping off. It's in the timesheet under the booking that left, whose visit still shows that course as not cleared.
- It waits its turn from the moment that the party left, even if nobody needs the table. Meanwhile the table is nobody's, so it isn't handed over, and no waiter stays on to start clearing it. With nobody on shift, it waits for the next waiter, or is never cleared.

**Waiters**
- Seating a party and clearing up after one are every waiter's own job, and go to the free one with the fewest tables. The waiter who seats a party has its table. A handed-over table also goes to whoever has the fewest.
- A departing waiter with no colleague stays on until their tables finish or a colleague arrives, and seats nobody new. An errand that was begun on shift is finished. Both are overtime, as is holding dirty plates outside a shift. Cooks always leave on time.
- Only a table's own waiter takes its order and its bill. Anyone on shift may serve or clear it, if their own tables need nothing or if it fits on a tray that they're already carrying.
- Food comes first, and then whoever has waited longest, allowing for the walk. Waiters walk a metre a second, along the aisles. One with dirty plates may only clear another table before dropping them off.
- Nobody takes on an errand that their own cooking would interrupt, even for their own table. It waits for a colleague, or for a gap between their dishes. Only dropping off dirty plates may be put off.

**Fetching food**
- Once one of a course's plates has been remade, the rest go out as they're ready.
- When more of a course can go than the tray has room for, the plates that spoil soonest go first. Ties go in the kitchen's order.
- How many plates a waiter brings is settled as they set out. A plate that's remade before they pick up takes the place of one of its course that keeps longer, and otherwise waits for the next trip.
- A waiter with no errand to start sets out before a course is ready, if a plate would otherwise spoil before it's picked up, even one for a second trayful. They time it to pick up as soon as the course can go. The table's own waiter goes if there's a choice.
- Nobody sets out early if every such plate is going to be fetched anyway, as by a colleague who is nearer. Nor do they for a course that's only ready once its party has given up, or before someone has set out to clear the last one.
- Nobody sets out early for a dish that keeps for less time than picking it up takes, so such a dish is usually binned until its party leaves.
- A plate is held at the pass from the end of its last step until it's picked up, and it cools from the end of that step until it's served.

**Booking a ticket**
- The kitchen gets the first course when the order is taken, and each other when the one before is served. It aims for the time that the course is due, and doesn't replan an earlier ticket for a later one, even by changing its cook or its place at a station.
- A ticket's dishes are booked slowest first. If one is left out, the ticket is tried again with that one first. They're then moved towards its finish in two rounds, with those that keep worst going first. So in a crowded kitchen, one may be ready a little sooner than it had to be.
- Of the cooks who could do a step at the best time, the one whose shift has the fewest stations is chosen. A shift that isn't limited counts as having the most, even in a kitchen with one station.
- A step's hands-on time has to fit within one person's cooking shift, or within several that touch and each cover its station. In the choice of cook, those count as the one with the most stations. Each is still cut, ranked and judged separately.
- Different cooks may do a dish's steps, and a dish may wait between them, which takes no place. A wait runs from the end of one step's unattended time to the start of the next, and waits aren't added together. Rather than plan one that's over the hold limit, the kitchen starts the dish later, or finishes it sooner and leaves it at the pass.
- If no remaining cook can make one of a ticket's dishes within its hold limit, none of that ticket is made, and the party waits until its patience ends. The ticket is tried again whenever another party gives up, since that may free a cook. Tickets that were already planned don't move up into that time.

**Choosing a ticket's plan**
- A plan can be served if it's ready before its party would walk out, and no plate spoils before it can go. A plate can't go until the rest are ready, unless one has been remade, or until the last course could be cleared, which is when it's eaten plus the time that clearing takes.
- If a waiter is free as a first course or a remake is ordered, nor can a plate go until someone could walk to the pass and pick it up. That may be a waiter who isn't in yet.
- The first of these plans that can be served is used:
  1. The usual one, with every cook who starts before the party would walk out.
  2. The same without each cook who is still to come, from the latest back.
  3. The whole ticket put back, so that each plate keeps until it could be fetched, which after a clearing is by the waiter who clears. That's tried with every cook, and then with nothing hands-on until each later cook is in, for those who come by the time that the last try would have been ready.
- A ticket is only put back if a plate of the usual plan would spoil before anyone could walk to it, or before the clearing. For the clearing, a cook also has to be still to come, or the plate has to be one that would have kept had a cook been free at the right time. So with no cook to come, a plate that the house's own timing spoils, by little pause or a slow clearing, is binned and remade, and an extra cook gets the credit for saving it.
- If no plan can be served, the usual one is used. If that can't feed the party at all, the ticket is booked for any cook, however late. The party has then "walked out", and only has "no cook" if even that fails.

**Needs**
- A need is the delay that one more cook, or one more waiter, saves in just that half hour. It's found by playing the evening again with them, and half hours are ranked by it.
- Half hours start on the hour or the half hour, and only those that have guests and save some delay are listed. A half hour with nothing but a table to clear isn't tried.
- The extra cook can work every station. The extra waiter stays on like any other if there's nobody to take their tables, and all that they save counts for their half hour.
- A shortage that no one person could ease in half an hour gives no need, such as having no cook for a dish whose hands-on steps are further apart than that.
- Over many Fridays, a need is averaged over all of them. One that the extra person makes worse counts against them, even if it had no delay, and one with no guests in that half hour counts as zero. Averages above zero are listed, greatest first, then earliest, then cook.

**Many Fridays**
- The Fridays are numbered from 0, and the same input always gives the same ones. Each party has its own even draws, and both ends of a range can be drawn. One that doesn't come is left out, so no table is held for it and it misses no request. One that comes counts as booked for when it arrives, to the second, and eats all of its courses at one whole percentage of the booked times, rounded down to the second.
- Each Friday also draws the order of the bookings and of the shifts, but not of the tables. A cook's shifts that touch and name the same stations, in any order, are drawn as one.
- All of a lost party's guests count as lost. A Friday that's spoiled in several ways counts once in all, and once for each cause.
- Averages are over all of the Fridays. The tenths that are dropped from the range of added delay are rounded down, and the worst Friday is the first with the most added delay.

**Input**
- Shifts with the same name are one person's, and may not overlap. A person may cook in one shift and wait in another.
- Times are whole seconds that fit in 32 bits. Counts and distances fit in 16.
- These are refused: a repeated name of a table, station or dish, an unknown station or dish, a party that fits no table, an empty dish, course or booking, a station or tray that holds nothing, a step, errand or hold limit of no time, and a patience that's no longer than the grace.
- Over many Fridays, these are refused too: Fridays outside 1 to 10,000, a percentage outside 0 to 100, and a Friday or shift that doesn't exist. So is a booking whose arrival or eating could be drawn outside the allowed times, even if it never is, or the party never comes. Positions are those in the caller's own lists. Any seed will do.
