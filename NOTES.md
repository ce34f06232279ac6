# Notes

## Open questions about the spec
- **Does a call wake the radio?** Here it does, since it comes from the phone. So a job that ends within the radio's idle time has little to save, and the savings come from longer jobs. Leaving the calls out would report larger savings than a phone would see.
- **Who moves the simulated clock?** The client does, and each connection has its own. The same lines always get the same answers, and a day takes no time to replay.
- **May an urgent reply break an earlier promise, or interrupt another reply?** Here it may not. It's promised the first time at which the link can carry it whole, and nothing accepted later can delay that. So an urgent call that comes just as held replies run out of time waits behind them. The earlier bookings keep their order, so on a crowded link a reshuffle might have allowed a sooner promise, and the reply may arrive before the one that it got.
- **Who pays for a wakeup, and for the idle time after a burst?** The apps in that burst, in equal parts. Each app pays for its own time on the air.
- **Does waking the radio take time?** Here it only takes energy. The server knows when it will send, so it's taken to page the phone that much earlier.

## Rules that must always hold
1. If the server accepted my call, the whole reply arrives by the deadline that it accepted.
2. My urgent reply is never held for company. It waits only for a reply that's on the air, or while going next would make another reply late, with the others kept in their order.
3. The apps' energy shares add up exactly to the total, including idle time after bursts.
4. Every accepted call gets one reply, and not before its job has finished.
5. The comparison is fair: both sides count the same calls on the same radio.
6. Nothing that another connection does changes my replies or my report.

## Other rules
- A call takes no time on the air. A refused call changes nothing, and doesn't wake the radio.
- A reply takes at least 1 ms on the air, even if it's empty.
- A use at the very last millisecond of the tail needs no wakeup.
- When a burst's cost doesn't divide evenly, the apps that joined it first pay the odd microjoules. In the bill for sending at once, a reply joins as its job finishes, even if it has to wait for the link.
- A new booking goes in the last place that fits and that follows a reply which is due no later. If there's no such place, it goes in the first that fits.
- Replies that could leave at the same moment go urgent first, and then in the order of their bookings.
- Calls that are still waiting when their connection closes are dropped with it.
