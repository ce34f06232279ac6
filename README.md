# Replies That Spare Batteries

Each time a phone's radio wakes, it stays on for a while and drains the battery. This TCP server shows a battery team how much of that could be saved. It holds the replies to many apps' calls so that they share wakeups, within the delay that each call permits. Then it reports each app's estimated energy beside that of sending every reply at once.

Each connection is one simulated phone, whose client sends the calls and moves its clock. So the same lines always get the same answers, and a day takes only a moment to replay. Nothing is saved, and there's no sign-in.

## Running it
Build the server, and start it:

    stet build
    tmp/main --listen 127.0.0.1:9000

The largest savings come from using `repeat` with `linger`. In this session, app `a` asks for a reply of 1,000 bytes every 9 seconds, and can wait 30 seconds for each. `linger 2000` lets replies use the idle radio for only 2 seconds after it wakes. Run it in bash, in another terminal:

```bash
exec 3<>/dev/tcp/127.0.0.1/9000
cat >&3 <<END
bodies off
linger 2000
repeat a j 0 1000 30000 9000
advance 40000
report
END
sed '/^total/q' <&3
```

Sent at once, these replies would never let the radio sleep. The server holds four of them, and sends them together just before the first is due. That takes 20.6 J where sending at once takes 46.3 J:

```text
ok
ok
accepted 1 deadline=30000
reply 1 a j bytes=1000 sent=0 arrives=1 held=0 why=burst
round 2 a j at=9000 deadline=39000
round 3 a j at=18000 deadline=48000
round 4 a j at=27000 deadline=57000
round 5 a j at=36000 deadline=66000
reply 2 a j bytes=1000 sent=38999 arrives=39000 held=29999 why=deadline
reply 3 a j bytes=1000 sent=39000 arrives=39001 held=21000 why=burst
reply 4 a j bytes=1000 sent=39001 arrives=39002 held=12001 why=burst
reply 5 a j bytes=1000 sent=39002 arrives=39003 held=3002 why=burst
now 40000
app a timed_mj=20608.500 immediate_mj=46304.500 saved_mj=25696.000
rounds a accepted=5 skipped=0 longest_held=29999
radio timed wakeups=2 active_ms=5 idle_ms=20000
radio immediate wakeups=1 active_ms=5 idle_ms=45996
total timed_mj=20608.500 immediate_mj=46304.500 saved_mj=25696.000
```

## The ideas
- A **call** starts a simulated job, and says how large its reply is and how long it can wait. If the server accepts the call, it promises a **deadline**, by which the whole reply will have arrived. An **urgent** call is promised the earliest deadline that the server can keep.
- A **repeat** makes the same call again and again, and each of those calls is a **round**.
- The **link** to the phone carries one whole reply at a time. The time that a reply takes on it is its **air time**.
- Each accepted call gets a **booking**, which is a time on the link that's kept for its reply, as late as its deadline and the other bookings allow. A finished reply can be **held** until then.
- After each use, the radio stays awake and idle for a time that's called its **tail**, and then sleeps. The default tail is 10 seconds, and it's most of what a wakeup costs.
- A **burst** is a run of uses of the radio with no pause between them, so they share one tail.
- A report has two **bills**. The `timed` one is for the replies as the server times them, and the `immediate` one is for sending each as soon as its job finishes.

A call wakes the radio, since it comes from the phone. So a job that ends within that tail has little to save, and the savings come from longer jobs and later rounds.

Here five apps each make one plain call, which doesn't repeat:

```bash
exec 3<>/dev/tcp/127.0.0.1/9000
cat >&3 <<END
bodies off
call mail sync 15000 20000 120000
call news feed 30000 50000 300000
call photos backup 70000 4000 150000
call chat poll 45000 200 urgent
call maps tile 500 8000 400
advance 60000
finish
report
END
sed '/^total/q' <&3
```

The replies to mail and news are held, and follow chat's urgent reply. The one to photos has nothing to join, and leaves at the last moment. The call from maps is refused, since its job takes longer than it can wait:

```text
ok
accepted 1 deadline=120000
accepted 2 deadline=300000
accepted 3 deadline=150000
accepted 4 deadline=45001
refused too_soon shortest_wait=508
reply 4 chat poll bytes=200 sent=45000 arrives=45001 held=0 why=urgent
reply 1 mail sync bytes=20000 sent=45001 arrives=45021 held=30001 why=burst
reply 2 news feed bytes=50000 sent=45021 arrives=45071 held=15021 why=burst
now 60000
reply 3 photos backup bytes=4000 sent=149996 arrives=150000 held=79996 why=deadline
now 150000
app mail timed_mj=6042.333 immediate_mj=12909.000 saved_mj=6866.667
app news timed_mj=6093.333 immediate_mj=12960.000 saved_mj=6866.667
app photos timed_mj=12881.800 immediate_mj=12881.800 saved_mj=0.000
app chat timed_mj=6010.034 immediate_mj=12876.700 saved_mj=6866.666
radio timed wakeups=3 active_ms=75 idle_ms=30000
radio immediate wakeups=5 active_ms=75 idle_ms=50000
total timed_mj=31027.500 immediate_mj=51627.500 saved_mj=20600.000
```

## The commands
A command is one line, and blank lines are ignored. Times are milliseconds on the connection's clock, which starts at 0. Read the answers as you send, since the server waits for a client that doesn't.

| Command | What it does | Answer |
|-|-|-|
| `call APP JOB WORK_MS BYTES WAIT_MS` | It starts a job that takes WORK_MS. All of its reply has to arrive within WAIT_MS of the call. | `accepted ID deadline=T` |
| `call APP JOB WORK_MS BYTES urgent` | It does the same, but the deadline is the earliest that the server can promise. | `accepted ID deadline=T` |
| `repeat APP JOB WORK_MS BYTES WAIT_MS PERIOD_MS` | It makes that call, which may be `urgent`, and starts another round of it every PERIOD_MS. | `accepted ID deadline=T` |
| `stop APP JOB` | It ends a repeat, and uses the radio as a call does. The rounds that were accepted are still answered. | `ok` |
| `advance MS` | It moves the clock on. | The replies that have left and the rounds that have started by then, and `now T` |
| `finish` | It ends every repeat without using the radio, and moves the clock on until every reply has arrived. | The replies, and `now T` |
| `report` | It estimates the energy, as it will be once every accepted call is answered and the radio sleeps, if no more rounds start. It changes nothing. | `app` lines, `rounds` lines, two `radio` lines and `total` |
| `radio WAKE_UJ ACTIVE_MW IDLE_MW TAIL_MS BYTES_PER_MS` | It describes the radio, before any call is accepted. The default, `300000 1700 1000 10000 1000`, is roughly LTE. | `ok` |
| `linger MS`, `linger off` | It limits how long replies keep the radio awake. At first there's no limit. | `ok` |
| `bodies on`, `bodies off` | While bodies are on, as they are at first, each `reply` line is followed by BYTES of filler and a newline. | `ok` |

## When a reply leaves
A reply leaves before its booking only if all the others can still follow it in time, in the order of their bookings. Each `reply` line gives its reason after `why=`:
- `urgent`: it's urgent, and the link can carry it.
- `burst`: the radio has just carried a call, a `stop` or another reply.
- `awake`: the radio is idle but not yet asleep. Using it starts its tail again, so the reply is held instead if that would cost more than a wakeup and it can wait for a job that will finish after the radio sleeps. It's also held once the `linger` limit has passed, as "Letting the radio sleep" describes.
- `before_urgent`: it's first in line, and a finished urgent reply can't go ahead without making some reply late.
- `deadline`: it can't be held any longer, with the bookings kept in their order.
- `due_soon`: the `linger` limit has passed, but its booking starts no later than the last millisecond of the radio's present tail, so holding it wouldn't let the radio sleep.
- `full`: it would be held, but 900 or more calls are waiting, itself included. That applies with or without a limit, and even if the radio is asleep.

If several replies could leave at the same moment, `urgent` goes first, then `burst` or `awake`, then `before_urgent`, then `deadline`, and last `due_soon` or `full`. Among equals, the first in the order of bookings goes. A reply that's both `due_soon` and `full` leaves as `due_soon`.

Other replies make way for an urgent one. A reply doesn't start as `burst`, `awake`, `due_soon` or `full` if a waiting urgent call's job would finish while it's on the air, and that urgent reply could leave just then with all the others following in time, in their order. It may arrive just as that job finishes.

## Who pays
An app pays for its own time on the air. The apps in a burst, whether they called, stopped a repeat or were answered, pay equal parts of the wakeup before it and the idle time after it. The timing is a rule of thumb and not an optimum, so a saving can be negative, as when a large reply is held that could have filled idle time.

## Repeats
Every call wakes the radio, so an app that polls should ask once, with `repeat`. Its later rounds start on the server, during `advance`, and starting one doesn't use the radio in either bill. Otherwise a round is just the call that could have been sent at that moment, and rounds may overlap. Until it starts, it has no booking and no effect on any reply.

`advance` prints a line for each later round, among the replies and in order of time:
- `round ID APP JOB at=T deadline=D`, if it's accepted.
- `skipped APP JOB at=T REASON`, if that call would have got `refused REASON`. It takes no id and is in neither bill, and the repeat goes on.

Within a millisecond, a reply that was going to leave goes first. Then the rounds start, oldest repeat first, and then a reply may leave if the link is still free.

A report has `rounds APP accepted=N skipped=K longest_held=MS` for each app that has ever had a repeat, in the order of the `app` lines. It covers first rounds and later ones, but no plain calls, and has waiting replies at the times that the report expects.

## Letting the radio sleep
A trickle of replies can keep the radio awake for good, since each starts its tail again. `linger MS` limits that, with MS from 0 to 100,000,000,000.

The time counts from the radio's last wakeup or the last accepted `call`, `repeat` or `stop`, whichever is later. Neither a later round nor a reply that finds the radio awake starts it again. Up to and including MS, replies leave as usual. After that none leaves with `why=awake`, so a finished reply is held until the radio has slept or the phone uses it, and then the usual rules apply. It still joins a burst that's under way, and still leaves if it's urgent, in an urgent one's way or due before the radio can sleep, or if 900 calls are waiting.

`linger` applies at once, also to waiting replies and to what `report` expects of them. It doesn't use the radio or start the count again, and the bill for sending at once takes no notice of it. `radio` and `finish` keep it.

**It helps** when replies come more often than the tail, and can wait much longer than it. Over an hour on the default radio:

| The phone | Saved with no limit | With `linger 2000` |
|-|-|-|
| Thirty apps that poll about once a minute, and can wait five | 18% | 95% |
| `repeat a j 0 1000 600000 9000` | 0% | 98% |

**It costs more** when a held reply finds no company, and so pays for a wakeup and a whole tail where it could have used the idle radio. `call a j 3000 1000 60000` alone takes 13.3 J with no limit, and 20.6 J with `linger 2000`. On a quiet phone, leave it off or set it longer than the called jobs take. Held replies also arrive later.

It saves little if the replies are urgent or can't wait for the radio to sleep, since those leave anyway. They can keep the radio awake for good, as `repeat a j 0 1000 urgent 9000` does under any limit.

## Refusals and errors
A command that can't be carried out changes nothing, and gets one of these answers:
- `refused too_soon shortest_wait=MS`: the job, its air time and the earlier promises don't leave room. The server keeps its bookings in their order, since no quick method always finds the best one. So on a crowded link it may refuse a call that another order could fit.
- `refused too_many_calls` or `too_many_apps`: a phone can have 1,000 calls waiting, and 1,000 apps.
- `refused past_end_of_clock`: the clock ends at 100,000,000,000 ms, which is about three years.
- `refused already_repeating`, or else `too_many_repeats`: an APP and JOB can have one repeat, and a phone 100.
- `refused too_much_traffic`: the loads of this repeat and the running ones add up to more than 1,000,000, which is the whole link. A load is the reply's air time × 1,000,000 ÷ the period, rounded up. This comes after the two above, and all three before a call's refusals.
- `refused not_repeating`: there's no such repeat to stop.
- `refused too_many_rounds`: one `advance` can start 10,000 rounds, accepted or skipped. `past_end_of_clock` comes first.
- `refused radio_in_use`: a call has already been accepted.
- `error usage: …`: an argument is wrong. A name has up to 32 ASCII letters, digits, `_`, `-` or `.`, and a reply up to 16 MiB. A radio's numbers go up to 10 J, 100 W, 100 W, an hour and 10 MB a millisecond, and its speed is at least 1. A period is at least 1 too.
- `error not a command`: the line doesn't begin with a command, or isn't UTF-8. If no `call` or `repeat` has been accepted yet, the connection is then closed.

The connection is also closed after a line of over 256 bytes, and after ten minutes of silence or of not reading what the server is trying to send.

## Known gaps
The figures are for the default radio.
- **Unfinished jobs can still fill the phone,** since only a finished reply can leave to make room. After `repeat a j 600000 1000 700000 500` and `advance 550000`, any call gets `refused too_many_calls`.
- **A large reply that a limit held can delay or refuse later calls, even on a quiet phone.** After `linger 2000` and `call pod fetch 3000 16000000 60000`, that reply is on the air from 44000 to 60000. At 45000, an urgent call waits 15 s, and one that can wait only 2 s is refused.
- **A reply counts at its booking until it leaves,** so even an uncrowded link can refuse a call that would fit after `advance 0`. That happens to `call c j 55000 100 60000`, after `call a j 50000 100 urgent` and `call b j 0 16000000 70000`.
- **Holding a large reply has cost 42% more than sending at once.** `call a j 14000 100 urgent`, `call b j 0 16000000 46000`, `advance 9000` and `call c j 8000 100 urgent` take 54.5 J against 38.5 J.
- **A reply whose booking has come doesn't make way for an urgent one,** even if it has time to follow. After `call a j 30000 10000000 55000`, `call b j 0 15000000 55500` and `call c j 31000 100 urgent`, a's reply leaves at 30000 as `deadline`, and c's waits 9 s for it.

## What's proved
The proofs are about one phone, from a parsed command to the replies, rounds and bills that it returns. They hold under any `linger` limit. A call here may be a round.

The server keeps its bookings in their order, and the rules take that order as given. Another order might fit a call that's refused, or let an urgent reply go sooner.
- **Deadlines.** A reply never leaves before its job has finished, and arrives by the deadline that was accepted. No call is still waiting at its deadline, and replies never overlap.
- **One reply each.** Every accepted call has an id of its own, and has had exactly one reply or is still waiting. After `finish`, none is waiting.
- **Accepting.** A call is accepted exactly when it's within the limits and can wait for the earliest that its reply could arrive. `too_soon` names that wait, and an urgent call is promised that arrival. On a free link, it's just the job's time plus its air time.
- **Rounds.** A round starts every period, and is either accepted on its repeat's terms or shown as skipped. Those that are due together start oldest repeat first. No others start, so none follows a `stop` or `finish`. A round is skipped only if the same call would be refused, which is proved for one round by itself, and only tested for a whole advance.
- **Limits on repeats.** A repeat is accepted exactly when its call would be, its APP and JOB aren't repeating, and there's room for one more and for its load. In any span of time, a round for each whole period of every running repeat fits on the link. An advance is refused exactly when it would pass the end of the clock or start too many rounds. A refused `repeat`, `stop` or `advance` changes nothing.
- **Urgent replies.** A finished urgent reply waits only for a reply that's already on the air, for another urgent one, or because going next would make another reply late. In that last case, the link is left unused only while the job that's first in line is still running.
- **Making way.** No reply starts as `burst`, `awake`, `due_soon` or `full` if a waiting urgent call's job would finish while it's on the air, and all the others could follow that urgent reply in time. One that leaves for another reason may still delay it.
- **A full phone.** While 900 or more calls are waiting, the link is left unused only if each finished reply would make another late, or has to make way for an urgent one.
- **Replies that are due soon.** With the same two exceptions, the link isn't left unused while a finished reply's booking starts within the radio's present tail. None leaves as `due_soon` until a limit has passed. Both are proved for the choice of one reply, and only tested for a whole advance.
- **Reasons.** `urgent` is given just to urgent replies. A `burst` reply leaves just as the radio's last use ends, and an `awake` or `due_soon` one within the tail after it. So a reply that isn't urgent wakes the radio only if its booking has come, it's first in line and in an urgent one's way, or 900 or more calls are waiting.
- **The `linger` limit.** No reply leaves as `awake` once the limit has passed, counted from when the radio last woke or the phone last used it. Replies that leave for other reasons can still keep the radio awake. `linger` changes nothing but the setting, which is off at first. `radio` and `finish` keep it, and that the other commands do is only tested.
- **Energy.** In both bills, the apps' shares add up to the microjoule to the cost of the radio's wakeups, air time and idle time. There's a wakeup for the first use and after each pause that's longer than the tail, and no other. The idle time after every burst is counted, including the last.
- **The comparison.** Both bills have the same radio, the same apps and every accepted call's reply. In both, the phone uses the radio just for each accepted `call`, `repeat` and `stop`, and not for a later round. The timed bill has each reply when it left, or if it's still waiting, at a time that meets its deadline. The other hands each to the link as its job finishes. Neither has a refused call or a skipped round, so a `linger` limit that causes those changes both bills.

## What's only tested
These have tests, but no proof:
- A held reply takes each other chance that "When a reply leaves" describes, the right one goes first when several could, and a new booking goes in the right place in the order.
- A `linger` limit holds no reply until it has passed, and none is held for one when there's no limit.
- Each app pays its own share, and a report has the waiting replies at just the times that they'd leave.
- Splitting an advance changes nothing but the `now` lines, and a reply can leave just after the rounds at an advance's last millisecond.
- The numbers in the `rounds` lines are right.
- A command or a round that's refused gets the right refusal.
- A connection parses each line, passes its command to the phone, and prints the answer and any bodies. It's closed just when "Refusals and errors" says.
- Connections don't affect each other.

For these, generated sessions are compared with plain models that step through every millisecond. Some run through the real server on a simulated network, alone and three at once, and every byte of the answers has to match. Others run on a phone with about 900 calls waiting. Their jobs, replies and radios are small, so the limits have tests written by hand, and test/run.stet takes the largest sizes through the built program.

Overflow and indexes are checked at run time, where the compiler hasn't ruled a fault out. Nothing proves that a command ends without a panic, which would close its own connection.

## The code
In src/, talk.stet handles a connection, with command.stet to parse and answer.stet to print. phone.stet, with its part repeats.stet, joins the rest: timetable.stet keeps the deadlines, policy.stet chooses what leaves, meter.stet counts energy, and baseline.stet works out what sending at once would cost.

Only claims use src/promises/, which defines the phone's promises under the names that "What's proved" gives them, and history.stet, which defines a radio's wakeups and idle time. The lemmas are in src/proofs/.

The tests of what a client sees are in src/scenes/, with a file for each subject, and main.tests has whole sessions. script.tests defines the steps of a generated session. The plain models are phone_model.tests, radio_model.tests and server_model.tests. Keep them apart from the code that they check.

To check a change, run `stet prove --thorough`, and then `stet test --thorough --scripts`.
