# Notes

## Open questions about the spec
There are none.

## Rules that must always hold
1. Every call that the server accepts gets exactly one reply, which leaves no sooner than its job finishes and arrives whole by its deadline. Every round that comes due is either accepted as such a call or shown as skipped, and none starts after its repeat has ended.
2. An urgent reply is never held for company. It waits only for a reply that's on the air, or while going next would make another reply late, with the others kept in their order. A reply that could be held never starts ahead of an accepted urgent one and delays it, if all could follow that one in time. The owner has decided that a reply that leaves as `deadline` or `before_urgent` doesn't make way.
3. While 900 or more calls are waiting, no finished reply is held for company or for a limit.
4. No reply leaves with `why=awake` once the `linger` limit has passed.
5. The running repeats never need more than the link can carry.
6. The apps' energy shares add up exactly to the total, including idle time after bursts.
7. The comparison is fair: both bills count the same uses of the radio by the phone and the same replies, on the same radio. Neither `linger` nor the start of a later round is such a use, and the bill for sending at once takes no notice of the limit.
8. Splitting an accepted `advance` into shorter ones changes nothing but the `now` lines.
9. Nothing that one connection does changes another's replies or report.

## Other rules
Bookings and promises:
- A new booking goes in the last place that fits and that follows a reply which is due no later. If there's no such place, it goes in the first that fits.
- An urgent reply never breaks an earlier promise or interrupts another reply, so one that's called just as held replies run out of time waits behind them.
- An urgent reply's promise isn't moved up when the link clears, though the reply leaves early if it can. Only the promised time is kept free, so a later call that can't follow it may still keep it waiting.
- A reply that the `linger` limit holds keeps its booking, and counts as a waiting call.

The radio:
- Waking the radio takes energy but no time, since the server is taken to page the phone that much earlier.
- A call or a `stop` takes no time on the air. A reply takes at least 1 ms, even if it's empty.
- A use at the very last millisecond of the tail needs no wakeup.
- The `linger` limit counts from the moment that a waking reply leaves, and not from its arrival. A call or a `stop` during a reply counts from its own moment too.
- When a burst's cost doesn't divide evenly, the apps that joined it first pay the odd microjoules. In the bill for sending at once, a reply joins as its job finishes, even if it has to wait for the link.

Repeats:
- PERIOD_MS goes up to the length of the clock, as every other time does. A round that's due after the clock's end never starts.
- A plain call may have the same APP and JOB as a repeat. It isn't one of its rounds.

Connections:
- Any number of spaces or tabs may come before, between or after a line's words, and a number may have leading zeros.
- A last line with no newline isn't carried out, since it may have been cut short.
- Calls that are still waiting when their connection closes are dropped with it, and its repeats end.
