# Reviews

## 2027-01-08, at 7fb20e5
Two bugs, both seen from Go against a release build.

**Tried,** with nothing else found:
- 2,000 thin versions of the sample, with requests. Each gave the same totals a day later with the room turned round, and with the waiters' shifts split in two. Each top need matched adding that person, and asking for the only waiter changed no visit.
- Fetching and playing each cut's worst Friday for 40 of those, that a request changes no draw on 600 Fridays, 10,000 Fridays at the extreme seeds, odd names and an empty evening.
- Ten times the sample with everyone asking for one waiter (`Play` took 3 seconds), a party of 300, stations of 65,535 places, and 240,000 calls from four goroutines (memory stayed at 12 MB).

The cases below use the default house and a grill with 8 places. Ana and Ben wait from 18:00 to 23:00, and Marco cooks from 17:00 to 23:00. Unless a case says otherwise, each guest has one steak (1 minute hands-on, 8 unattended, a hold limit of 8) and eats for 25 minutes.

### Bug 1. A dish with a short hold limit is binned until the party walks out, while its waiter stands idle
**Input:** One table for 2, 16 metres from the pass. One guest at 19:00 orders an espresso, which takes 30 seconds hands-on and has a hold limit of 30 seconds. The rota is Ana and Marco.

**Right answer:** It's served at about 19:20, and nobody is lost. Ana has nothing else to do after 19:08:46, and a pick-up takes 15 seconds, so she can get it off the pass in time. NOTES.md says that food comes first, and has no rule that rules this dish out. With the table at 15 metres it's served at 19:20:00, with no remake.

**What it did:** Ana has no task after taking the order. The espresso is remade 46 times, and the guest walks out at 20:05:00. The top need is another waiter at 19:00. With Ben on the rota too, `ManyFridays` at the default settings calls both waiters "needed" for this one guest, each spoiling 97 of 100 Fridays. At 15 metres both are "safe to cut".

A steak with a hold limit of 1 minute gives the same walk-out and verdicts at 46 metres, and is served at 45.

### Bug 2. A table is held for a party that's waiting for its waiter, when two waiters come free in the same second
This is minor, since it takes a tie.

**Input:** Two tables for 2, both 8 metres from the pass, and one for 4 at 12 metres. The rota is Ana, Ben and Marco, in that order. The bookings are, in order:
1. a couple at 19:00 who ask for Ben
2. a couple at 19:00 who ask for Ana, and eat for 27 minutes
3. a couple at 19:40 who ask for nobody
4. four at 19:48:10 who ask for Ben

**Right answer:** Ana sets out at 19:48:23 to seat the third couple at the table for 4. Both waiters come free then, and Ben goes to bring a bill, so the four are still waiting for him. The ticket says that meanwhile "no table is held for it, and it doesn't hold up other parties", and the couple have waited 8 minutes longer than Ana's own bill. If the second couple eat for a second less or a second more, Ana does seat the third there, by 19:49:34 or 19:49:36.

**What it did:** Ana brings her bill instead. The table for 4 stays empty until Ben sets out with the four at 19:51:31, and the couple aren't seated until 19:52:31. It reports no lost party and 54 guest-minutes, where a second either way gives one lost party and 201.

### For the owner to decide
README.md or NOTES.md allows each of these, but each could mislead a manager.
- **Asking for a waiter can cost a large party its dinner.** There's a table for 2 and one for 4. At 19:00 come a couple who ask for Ben, a couple who don't, and four who ask for Ben. The second couple get the table for 4, and the four walk out at 20:05. Without their request the four are fed, and that couple are lost instead. This is the second open question in NOTES.md. On the sample, none of six regulars was lost in 100 Fridays each.
- **A request is missed if the shift ends just before the bill.** If Ben's ends at 19:46, he seats, serves and clears a 19:00 couple, and Ana brings the bill. That counts the same as Ben being cut. This is the first open question.
- **A slip in a name looks like a cut.** Asking for "Ben " with a trailing space is one missed request, with no other sign.
- **A cook's back-to-back shifts aren't one stretch of work.** One guest at 19:05 orders a dish with 35 minutes hands-on. Marco makes it if he's down for 17:00 to 20:00, but it's "no cook" if that's written as 17:00 to 19:30 and 19:30 to 20:00. Splitting the cooks' shifts changed the totals on 104 of 200 thin Fridays.
- **Two of the same dish can be "no cook" although they fit.** A steak is 2 minutes hands-on, 1 unattended and then 1 hands-on, and Marco leaves at 19:15. A 19:00 couple have ordered by 19:08:38. Starting both steaks and then finishing both takes 6 minutes, but they get neither. NOTES.md accepts this, though it's the smallest of tickets.

## 2027-01-08, at 47171a6
Two more bugs, both seen from Go against a release build. The last review was mostly about waiters and requests, so this one looked at the kitchen's timing, gaps in the rota, seating and the Go wrapper. The code hasn't changed, so that review's two bugs are still open.

**Tried,** with nothing else found:
- 20,000 small random evenings, with breaks, people who both cook and wait, and odd houses. None panicked. Each gave the same report with its menu and stations reversed. Tripling every time and distance tripled its delay and overtime.
- Giving 3,000 of those a cook with nothing to make, who keeps coming and going. That changed the visits on just one, where a plate came 16 seconds sooner.
- Cutting each cook's shift from tens of thousands of evenings with one party, to see whether it's fed sooner. That led to both bugs.
- Ten times the sample with a tenth of the cooks, a tenth of the waiters or no cook (`Play` took under 3 seconds), and banquets of 40 and 120 added to the sample.
- 1,000 Fridays at each of 40 neighbouring seeds (none repeated), the Go tests with `-race`, README.md's two tables, and calling the library from another module.

The cases below use the default house, a grill with 8 places, and tables 8 metres from the pass.

### Bug 1. An evening cook on the rota makes a lunch party walk out
**Input:** One table for 2. A pie takes 2 minutes hands-on and 12 unattended. A steak takes 1 minute hands-on and 8 unattended, and then a second step of 1 minute hands-on. Both have a hold limit of 8 minutes. A couple at 14:40 order one of each as their only course, and eat for 25 minutes. Ana waits from 11:00 to 23:00, Marco cooks from 11:00 to 15:00, and Priya cooks from 18:00 to 23:00.

**Right answer:** They're served at 15:04:39 and nobody is lost, which is what `Play` gives without Priya. Marco has nothing else to do, and has time for both dishes if he starts the steak first. A shift that begins hours after they'd have left can't affect them, and rule 7 says that no dish is given up for lack of a cook while it still fits.

**What it did:** Marco is idle from the order at 14:48:38 until 14:58, and then makes only the pie, which is binned at 15:20. The steak is never started, and the couple walk out at 15:45 with nothing. `OneFewer` says that cutting Priya saves a lost party and 81 guest-minutes.

It also changes verdicts. With `Early` and `Late` at 0, `ManyFridays` calls Ana and Marco, the only waiter and the only lunch cook, "safe to cut". Without Priya on the rota, both are "needed", and spoil 97 of 100 Fridays.

The couple are also lost if the evening shift is Marco's own, or if Priya starts at 15:30. It takes an order that only just fits before the gap: a booking at 14:41 fails too, and one at 14:39 is fed. I didn't find it for a lone party ordering from the sample's menu.

### Bug 2. The kitchen makes a plate that's certain to be binned, and the course is later for it
This is smaller, since it takes a slow dish and a gap between cooks.

**Input:** One table for 2. A steak takes 1 minute hands-on and 8 unattended, with a hold limit of 8. A soufflé takes 1 minute hands-on and 20 unattended, with a hold limit of 3. One guest at 19:00 has the steak and then the soufflé, and eats each for 30 minutes. Ana waits from 18:00 to 23:00, Marco cooks from 17:00 to 19:25, and Priya cooks from 19:40 to 23:00.

**Right answer:** Priya starts the soufflé at 19:40, and it's served at 20:01:53, within the grace and with no remake. That's what `Play` gives if Marco leaves at 19:15. The kitchen is meant to aim for 19:58, when the course is due. A soufflé of Marco's spoils by 19:48, when the guest is still eating the steak, so it could never be served.

**What it did:** Marco starts one at 19:24, and it's binned at 19:48. Priya stands idle until then, and hers is served at 20:09:53. So ten more minutes of Marco add a remake, a late course and 8 minutes' delay.

### For the owner to decide
NOTES.md allows each of these, but each could mislead a manager.
- **Adding a small table can turn a couple away from a half-empty room.** There are six tables for 4. Twelve parties of four come every 20 minutes from 18:00, and eat for 25. Couples come at 19:00 and 19:05, and eat for 60. Everyone has bug 2's steak, Ana and Ben wait from 18:00, and Marco cooks from 17:00, all until 23:00. Everyone is seated at once. Add a table for 2, and the second couple are never seated, while three tables for 4 go unused all night. Free tables are kept for every party that's due, although those parties will get tables that are in use now.
- **A course waits to be complete even when one of its plates can't last that long.** Six guests at 19:00 order the sample's scallops from one cook. The first plate is binned at 19:17:38 with the waiter idle, and only that lets the others go out. That counts as a remake, although the plate could have been served.
- **If the full rota already loses a party, cutting its only cook or waiter costs nothing.** That's why bug 1 gives "safe to cut", and any evening that the full rota can't serve would too. `go run ./rota -verdicts` doesn't print the full rota's own lost guests, so nothing there gives a warning.
