# Notes

## Open questions about the spec
- **Does a call wake the radio?** Here it does, since it comes from the phone. So a job that ends within the radio's idle time has little to save, and the savings come from longer jobs. Leaving the calls out would report larger savings than a phone would see.
- **Who moves the simulated clock?** The client does, and each connection has its own. The same lines always get the same answers, and a day takes no time to replay.
- **May an urgent reply break an earlier promise, or interrupt another reply?** Here it may not. It's promised the first time at which the link can carry it whole, and nothing accepted later can delay that. So an urgent call that comes just as held replies run out of time waits behind them.
- **Should the server reorder its bookings to fit a call?** Here it doesn't, since no quick method always finds the best order. On a crowded link, that can cost a refusal or a later urgent promise. After `call a j 50000 100 urgent` and `call b j 20000 16000000 66500`, the reply to `call c j 55000 100 urgent` waits 11 s behind b's, which could have left at 20000. Trying a few other orders would catch some such cases, at the price of more wakeups.
- **Should an urgent reply's promise be moved up when the link clears?** Here it isn't. The reply leaves early if it can, but only the promised time is kept free. So another reply may start just before the urgent job finishes, and keep it waiting, though it had time to follow. Keeping the earlier time free would refuse more calls.
- **May holding replies cost more energy than sending them at once?** Here it may, and the report shows the loss. `call a j 1000 16000000 600000` and `call b j 10500 1 600000` cost 24% more, since a is held for b, and sending it would have kept the radio awake until b finished. Comparing the two bills before holding a reply would avoid that case, at more work for each command.
- **Who pays for a wakeup, and for the idle time after a burst?** The apps in that burst, in equal parts. Each app pays for its own time on the air.
- **Does waking the radio take time?** Here it only takes energy. The server knows when it will send, so it's taken to page the phone that much earlier.

## Rules that must always hold
1. If the server accepted my call, the whole reply arrives by the deadline that it accepted.
2. My urgent reply is never held for company. It waits only for a reply that's on the air, or while going next would make another reply late, with the others kept in their order.
3. The apps' energy shares add up exactly to the total, including idle time after bursts.
4. Every accepted call gets one reply, and not before its job has finished.
5. The comparison is fair: both sides count the same calls on the same radio.
6. Nothing that another connection does changes my replies or my report.

## Other rules
- A call takes no time on the air. A refused call changes nothing, and doesn't wake the radio.
- A reply takes at least 1 ms on the air, even if it's empty.
- A use at the very last millisecond of the tail needs no wakeup.
- When a burst's cost doesn't divide evenly, the apps that joined it first pay the odd microjoules. In the bill for sending at once, a reply joins as its job finishes, even if it has to wait for the link.
- A new booking goes in the last place that fits and that follows a reply which is due no later. If there's no such place, it goes in the first that fits.
- Replies that could leave at the same moment go urgent first, and then in the order of their bookings.
- A last line with no newline isn't carried out, since it may have been cut short.
- Calls that are still waiting when their connection closes are dropped with it.
