# Notes

## Rules that must always hold
1. If the server accepted my call, the whole reply arrives by the deadline that it accepted.
2. My urgent reply is never held for company. It waits only for a reply that's on the air, or while going next would make another reply late, with the others kept in their order.
3. The apps' energy shares add up exactly to the total, including idle time after bursts.
4. Every accepted call gets one reply, and not before its job has finished.
5. The comparison is fair: both bills count the same uses of the radio by the phone and the same replies, on the same radio. Starting a later round is no such use.
6. Nothing that another connection does changes my replies or my report.
7. Every round that comes due is either accepted, and answered once by its deadline, or shown as skipped. None starts after its repeat has ended.
8. Splitting an accepted `advance` into shorter ones changes nothing but the `now` lines.
9. No reply leaves with `why=awake` once the `linger` limit has passed.
10. `linger` is no use of the radio, and the bill for sending at once takes no notice of the limit.
11. If I never set a limit, no reply is held for one.
12. The running repeats never need more than the link can carry.
13. A reply that could be held never starts ahead of my accepted urgent one and delays it, if all could follow mine in time. The owner has decided that one which leaves as `deadline` or `before_urgent` doesn't make way.
14. While 900 or more calls are waiting, no finished reply is held for company or for a limit.

## Decided by the owner
- **A call wakes the radio,** since it comes from the phone. So do `repeat` and `stop`, but a later round doesn't. A called job that ends within the radio's idle time has little to save, and the savings come from longer jobs and later rounds.
- **A round has no effect on any timing until it starts.** So a repeat whose period is within the radio's tail can keep the radio awake for good, and `repeat a j 0 1000 600000 9000` saves nothing. The remedy is `linger`, which the client sets.
- **Urgent replies, those in their way and those that are due still leave past the `linger` limit,** and others join their bursts. Holding them would break rules 1 and 2. They can keep the radio awake for good, as `repeat a j 0 1000 urgent 9000` does under any limit.
- **The client moves the simulated clock,** and each connection has its own. The same lines always get the same answers, and a day takes no time to replay.
- **An urgent reply never breaks an earlier promise, or interrupts another reply.** It's promised the first time at which the link can carry it whole, and nothing accepted later can delay that. So an urgent call that comes just as held replies run out of time waits behind them.
- **The server doesn't reorder its bookings to fit a call,** since no quick method always finds the best order. On a crowded link, that can cost a refusal or a later urgent promise. After `call a j 50000 100 urgent` and `call b j 20000 16000000 66500`, the reply to `call c j 55000 100 urgent` waits 11 s behind b's, which could have left at 20000.
- **An urgent reply's promise isn't moved up when the link clears.** The reply leaves early if it can, and one that could be held makes way for it. But only the promised time is kept free, so a later call that can't follow it may still keep it waiting.
- **Holding replies may cost more energy than sending them at once,** and the report shows the loss. `call a j 1000 16000000 600000` and `call b j 10500 1 600000` cost 24% more, since a is held for b, and sending it would have kept the radio awake until b finished.
- **The apps in a burst pay for its wakeup and the idle time after it,** in equal parts. Each app pays for its own time on the air.
- **Waking the radio takes energy, but no time.** The server knows when it will send, so it's taken to page the phone that much earlier.

## Other rules
- A call or a `stop` takes no time on the air. A refused one changes nothing, and doesn't wake the radio.
- A reply takes at least 1 ms on the air, even if it's empty.
- A use at the very last millisecond of the tail needs no wakeup.
- When a burst's cost doesn't divide evenly, the apps that joined it first pay the odd microjoules. In the bill for sending at once, a reply joins as its job finishes, even if it has to wait for the link.
- A new booking goes in the last place that fits and that follows a reply which is due no later. If there's no such place, it goes in the first that fits.
- Replies that could leave at the same moment go urgent first, then `burst` or `awake` in the order of their bookings, then `before_urgent`, then `deadline`, and last `due_soon` or `full`.
- A last line with no newline isn't carried out, since it may have been cut short.
- Calls that are still waiting when their connection closes are dropped with it, and its repeats end.
- PERIOD_MS goes up to the length of the clock, as every other time does. A round that's due after the clock's end never starts.
- A plain call may have the same APP and JOB as a repeat. It isn't one of its rounds.
- The `linger` limit counts from the moment that a waking reply leaves, and not from its arrival. A call or a `stop` during a reply counts from its own moment too.
- A reply that the limit holds keeps its booking, and counts as a waiting call. So a limit can change which later calls fit, and one that's refused or skipped is in neither bill.
