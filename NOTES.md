# Notes

## Open questions
- **Should a plate be put back when it's the house's own timing that spoils it?** With little pause or a slow clearing, a plate that's ready just when the kitchen aims can spoil before the table is cleared. The ticket only asks to avoid that if a later cook can make one. So with no cook still to come, it's binned and remade, and an extra cook gets the credit for saving it.
- **Should a waiter set out early for a dish that keeps for less time than picking it up takes?** The ticket's rule is about the walk to the pass, so nobody does, and such a dish is usually binned until its party leaves.

## Rules that must always hold
1. A table's next course is never served before the last is cleared, even when the last was another party's.
2. Nobody does two hands-on tasks at once.
3. A departing waiter's open tables each pass to exactly one colleague.
4. No dish reaches a table after standing longer than its hold limit, whether between two steps or at the pass. One that's held too long at the pass is remade.
5. Two parties never share a table, and a station never holds more dishes than it has places.
6. Every booking is in the report, and a course that never came counts as the worst delay.
7. No dish is given up for lack of a cook while it still fits around the work already planned. Its own ticket's other dishes count as planned once they're booked. This outranks keeping an evening as it played before.
8. A waiter never takes one of a course's plates and leaves behind a ready one that spoils sooner, unless a colleague is already fetching it.
9. Over many Fridays, every rota faces the same guests. A Friday's guests and their order never depend on the rota, the allowances, or how many Fridays are played.
10. Each Friday's totals are exactly what playing that Friday by itself gives.
11. A shift is never "safe to cut" if cutting it loses more guests on over a tenth of the Fridays.
12. While the waiter that a party asked for is on a waiting shift, nobody else starts to seat it.
13. The rules for requests change nothing in an evening that has none, and it misses none.
14. Writing a cook's shift as two that touch, with the same stations, changes no visit.
15. A waiter with nothing else to do never lets a complete course spoil just because of the walk to the pass.
16. A party that has the kitchen to itself never loses its dinner to a cook who only starts after it would have walked out.

## Other rules
**Delays**
- The first course is due a set time after the booking, so a wait for a table counts as delay. Each other course is due a set pause after the one before was eaten, so no delay is counted twice.
- A course is served when its last plate arrives.
- A party leaves when a course is overdue by the house's patience. That course, and each after it, counts as delayed by the patience, and no course counts for more. The party's unstarted cooking is canceled.
- Shifts are ranked by guest delay, and ties by overtime. Lost parties are shown beside it. Their number doesn't affect the ranking, and nor do cooled and remade plates. A lost party makes room for others, so a rota that loses more guests can have less delay.
- Nothing in a play is random: guests come on time, and order what the booking says. Ties between people, tables or parties go by their order in the evening's lists. `Play` and `OneFewer` play each rota once, so that order can change the ranking.

**Seating**
- A party is seated at the smallest free table that it fits, and its wait counts from its booked time. One that has no table yet doesn't hold up the others. Tables aren't joined.
- A larger table than a party needs is only kept from it if a party whose best fit is that size, at the door or due during its meal, would then find none of that size. One that's waiting for the waiter it asked for isn't counted.
- For that forecast, each party stays as long as it would with nothing late: the time to its first course, its eating, the pauses, one clearing and the bill. That runs from when a waiter set out to seat it, or else from its booked time, or from now if it's at the door. A table that's still taken when that time is up is overdue, and isn't counted on.
- A table with no plates on it is free as soon as its party leaves. If there are any, even part of a course, nobody starts to seat another party there until a waiter has finished clearing them.

**Asking for a waiter**
- A booking may ask for one waiter, by their exact name on the rota. An empty name is no request. A cook's name, or one that isn't on the rota, isn't refused.
- While that person is on a waiting shift, the party waits for them, and takes its usual turn among their errands. Its delay and patience count as usual. While they're busy, no table is held for it, and later parties may go ahead, even to a large table that was kept for it until it came.
- If they're free and seating it is their next errand, they set out before any colleague chooses one, so it doesn't lose its table to a later party. If a colleague is about to give that table away, it also goes ahead of a job at a table that's nobody's.
- What counts is who is on shift as someone sets out to seat it. So a party that's still at the door becomes its waiter's when their shift starts, and anyone's when it ends, even if they stay on.
- Once the party is seated, the request has no effect on the service. Its table is handed over like any other, and never moves to the waiter because it asked for them.
- A request is missed unless that waiter seats the party, and keeps its table until they set out with the bill or it walks out. So it's missed if the party is never seated, or if the table only comes to them, or back to them, by a handover.
- The count of missed requests doesn't affect rankings, needs or verdicts.
- Over many Fridays a party keeps its request, and no draw depends on it. One that doesn't come misses nothing.

**Clearing up after a party that left**
- It's an ordinary clearing of the plates that are really there, with the usual time, tray limit and dropping off. It's in the timesheet under the booking that left, whose visit still shows that course as not cleared.
- It waits its turn from the moment that the party left, even if nobody needs the table. Like seating, it's every waiter's own job, and goes to the free one with the fewest tables.
- Meanwhile the table is nobody's. It isn't handed over, and no waiter stays on to start clearing it. With nobody on shift, it waits for the next waiter, or is never cleared.

**Waiters**
- The waiter who seats a party has its table. Unless it asked for one, that's the free one with the fewest tables. A handed-over table also goes to whoever has the fewest.
- A departing waiter with no colleague stays on until their tables finish or a colleague arrives, seats nobody new, and is reported as working overtime. Cooks always leave on time.
- Only a table's own waiter takes its order and its bill. Anyone on shift may serve or clear it, if their own tables need nothing or if it fits on a tray that they're already carrying.
- Food comes first, and then whoever has waited longest, allowing for the walk. A waiter with dirty plates may only clear another table before dropping them off.
- A waiter with no errand to start sets out before a course is ready, if a plate would otherwise spoil before it's picked up, even one for a second trayful. They time it to pick up as soon as the course can go. The table's own waiter goes if there's a choice.
- Nobody sets out early if every such plate is going to be fetched anyway, as by a colleague who is nearer. Nor do they for a dish that keeps for less time than picking up takes, for a course that's only ready once its party has given up, or before someone has set out to clear the last one.
- When more of a course can go than the tray has room for, the plates that spoil soonest go first. Ties go in the kitchen's order.
- How many plates a waiter brings is settled as they set out. A plate that's remade before they pick up takes the place of one of its course that keeps longer, and otherwise waits for the next trip.
- Nobody takes on an errand that their own cooking would interrupt, even for their own table. It waits for a colleague, or for a gap between their dishes. Only dropping off dirty plates may be put off, and holding them outside a shift is overtime.
- Waiters walk a metre a second, along the aisles. An errand that was begun on shift is finished, as overtime.

**The kitchen**
- It gets the first course when the order is taken, and each other when the one before is served. It aims for the time that the course is due, and doesn't replan an earlier ticket for a later one, even by changing its cook or its place at a station.
- A ticket's dishes are booked slowest first. If one is left out, the ticket is tried again with that one first. A ticket that only fits by some other interleaving has "no cook".
- A ticket is planned without the cooks who start once its party would have walked out. If it wouldn't be ready by then, or a plate would spoil waiting for the rest or before the last course could be cleared, it's tried without each cook who is still to come, from the latest back.
- If a plate would spoil before that clearing, the whole ticket is then put back, so that each plate keeps until the waiter who clears could fetch it. That's tried with every cook, and then with nothing hands-on until each later cook is in, for those who come before the last try would have been ready. It's only done if a cook is still to come, or the plate would have kept had a cook been free at the right time.
- A first course or a remake is put back in the same way if a waiter is free as it's ordered, but a plate would spoil before anyone could walk to the pass and pick it up.
- The first of those plans with none of these faults is used, and otherwise the original one. The soonest that a course could be cleared is when it's eaten, plus the time that clearing takes.
- If that can't feed the party at all, the ticket is booked for any cook, however late. The party has then "walked out", and only has "no cook" if even that fails.
- A ticket's dishes are moved towards its finish in two rounds, with those that keep worst going first. So in a crowded kitchen, one may be ready a little sooner than it had to be.
- A step's hands-on time has to fit within one person's cooking shift, or within several that touch and each cover its station. Each of those shifts is still cut, ranked and judged separately.
- Different cooks may do a dish's steps, and a dish may wait between them, which takes no place.
- A wait between steps runs from the end of one's unattended time to the start of the next. Each may be as long as the hold limit, and they aren't added together. Rather than plan a longer one, the kitchen starts the dish later, or finishes it sooner and leaves it at the pass.
- A plate is held at the pass from the end of its last step until it's picked up, and it cools from the end of that step until it's served.
- A course waits at the pass until all of it is ready. Once one of its plates has been remade, the rest go out as they're ready.
- If no remaining cook can make one of a ticket's dishes within its hold limit, none of that ticket is made, and the party waits until its patience ends. The ticket is tried again whenever another party gives up, since that may free a cook. Tickets that were already planned don't move up into that time.

**Needs**
- A need is the delay that one more cook, or one more waiter, saves in just that half hour. It's found by playing the evening again with them, and half hours are ranked by it.
- The extra cook can work every station. Half hours start on the hour or the half hour, and only those that have guests and save some delay are listed. A half hour with nothing but a table to clear isn't tried.
- The extra waiter stays on like any other if there's nobody to take their tables, and all that they save counts for their half hour.
- A shortage that no one person could ease in half an hour gives no need, such as having no cook for a dish whose hands-on steps are further apart than that.

**Many Fridays**
- The Fridays are numbered from 0, and the same input always gives the same ones. On each, it's drawn evenly and separately for each party whether it comes, how many whole seconds early or late it is, and its pace. Both ends of a range can be drawn.
- A party that doesn't come is left out, so no table is held for it. One that comes counts as booked for when it arrives. It eats all of its courses at one whole percentage of the booked times, rounded down to the second.
- Each Friday also draws the order of the bookings and of the shifts. Tables keep theirs. A cook's shifts that touch and have the same stations are drawn as one. Cutting a shift leaves the others in that Friday's order.
- Cutting a shift spoils a Friday if, against the full rota on that Friday, it adds more guest delay than the allowance times the guests who came, loses more guests, or adds more overtime than the allowance. The overtime is the whole staff's, and all of a lost party's guests are lost.
- A Friday that's spoiled in several ways counts once in all, and once for each cause. A shift is "safe to cut" if it spoils at most a tenth of the Fridays, "needed" if at least half, and otherwise "too close to call".
- Averages are over all of the Fridays. Only the range of added delay drops the best and worst tenths, rounded down. The worst Friday is the first with the most added delay.
- Shifts are ranked by average guest delay, then average overtime, greatest first, and then the caller's order. The verdict doesn't affect the ranking.
- The needs are the full rota's. A Friday that the extra person makes worse counts against them, even one that had no delay. One with no guests in that half hour counts as zero. Averages above zero are listed, greatest first, then earliest, then cook.

**Input**
- Shifts with the same name are one person's, and may not overlap. A person may cook in one shift and wait in another.
- Times are whole seconds that fit in 32 bits. Counts and distances fit in 16.
- These are refused: a repeated name of a table, station or dish, an unknown station or dish, a party that fits no table, an empty dish, course or booking, a station or tray that holds nothing, a step, errand or hold limit of no time, and a patience that's no longer than the grace.
- Over many Fridays, these are refused too: Fridays outside 1 to 10,000, a percentage outside 0 to 100, and a Friday or shift that doesn't exist. So is a booking whose arrival or eating could be drawn outside the allowed times, even if it never is, or the party never comes. Positions are those in the caller's own lists. Any seed will do.
