# Reviews

## 2027-01-07, after `linger` (bdfdcec)
**No bug found.**

Tried on the built server:
- About 200,000 small random sessions with every command but `bodies on`, against a separate model that steps through each millisecond. Every line matched, including each app's share.
- About 120,000 sessions on the default radio, with limits and replies of up to 16 MiB. Each accepted call had one reply in time, the shares added up, a report agreed with the `finish` after it, and splitting an advance changed nothing.
- The ticket's first five cases, the end of the clock, odd numbers and names, tabs and CRLF, and lines of 256 and 257 bytes.
- 200 clients at once, clients that reset in the middle of a body, one that read nothing for over a minute, and a line sent a byte at a time.
- A week of 100 repeats (11 s), 500,000 calls (2 s), 3,000 pipelined reports with 1,000 calls waiting (22 s), and 640 MiB of bodies. The server stayed under 6 MB, and went on answering another client.

### For the owner to decide
README.md or NOTES.md names each of these gaps, and each could hurt a user. The figures are for the default radio.

1. **A limit can change the bill for sending at once.** Send `repeat a j 0 1000 600000 500`, `advance 3600000` and `report`. With no limit, that bill is 3615.3 J with 1 wakeup. After `linger 2000` it's 3075.5 J with 6, since held replies fill the 1,000 places, and 1,176 of the 7,201 rounds are skipped and left out of both bills. This follows the rules for skipped rounds, but the ticket says that this bill "takes no notice of the limit". So two runs that differ only in `linger` may not compare the same work. Should that bill count the rounds that were lost to holding?
2. **One app's held replies can get another's urgent call refused.** After `linger 2000`, that same repeat and `advance 550000`, `call chat send 0 100 urgent` gets `refused too_many_calls`. With no limit it's accepted, and due 2 ms later. Should a full phone send its held replies, or keep room for urgent calls?
3. **A limit can delay or refuse calls on a quiet phone too,** though README.md warns only of a very busy one. After `linger 2000` and `call pod fetch 3000 16000000 60000`, that reply is on the air from 44000 to 60000, where with no limit it leaves at 3000.
   - With `repeat chat poll 0 100 urgent 45000`, the urgent round at 45000 waits 15 s. With no limit it leaves at once.
   - After `advance 45000`, `call maps tile 100 1000 2000` gets `refused too_soon shortest_wait=15001`. With no limit it's accepted.

   Both follow from rules that you've decided. Should a limit hold a reply that's this long on the air?
4. **A limit holds a reply even if it's due before the radio can sleep,** which only keeps the radio awake for longer. `call a j 3000 1000 9000` costs 13.3 J with no limit. After `linger 2000` it leaves at 8999 and costs 19.3 J, with no second wakeup. Leaving at 3000 would break the ticket's first rule, so this belongs with the open question in NOTES.md. So does `repeat a j 0 1000 urgent 9000`, which kept the radio awake for the whole hour under `linger 2000`.

### What's called proved
In a copy, I planted two slips that `stet prove` passed. The tests caught each, and the committed code has neither.
- Every accepted `call`, `repeat` and `stop` turns the limit off. No claim says that they keep it.
- Of the rounds that are due together, all but the first are skipped, though they'd fit. The claim on when a round is skipped covers one round, and the claims on an advance would let it skip them all.

## 2027-01-07, a second look at the same code (1e7b4bc)
**No bug found.**

Tried on the built server, where the review above didn't look:
- About 119,000 random sessions with radios, times and sizes from their whole ranges, a fifth of them starting late on the clock. Both bills, each app's share and the `rounds` lines were worked out again from the printed lines, and matched exactly. Leaving out the reports and the refused commands changed no other answer.
- In about 85,000 of those, bodies turned on and off along the way, with every byte compared. In about 60,000, a `too_soon` call sent again: its `shortest_wait` was accepted, and 1 ms less wasn't.
- The ten-minute limits in real time. Clients that paused for 590 s before their first line, between lines, within a line or before reading lost nothing, and nor did one that read 1 KB a second. Those that paused for 610 s and 640 s were closed.
- SIGTERM, SIGINT and SIGKILL with idle, stalled and slow clients, a restart, a port in use, and a full server, which kept its earlier client. A bad line after 1 MB of unread answers lost none of them.
- The fullest phone on the costliest radio, 3,000,000 rounds with bodies (5 s), 300,000 repeats begun and stopped (2 s), a day of 100 repeats in one-second steps (4 s), and 200 MB of blank lines (22 s). The server stayed under 6 MB.
- README.md's example as it's written, and its advice to set `linger` longer than the called jobs take, which changed no answer in 20,000 sessions of plain calls.

### For the owner to decide
These are besides the four above, which are still open. Each follows README.md and NOTES.md, and each could hurt a user. The figures are for the default radio, with no limit.

1. **A reply that's about to leave still counts at its booking, so a call can be refused, or an urgent reply delayed, for a time when the link will be free.** Send `call a j 50000 100 urgent` and `call b j 0 16000000 70000`. The reply to b leaves at 0 as soon as the clock is moved, but until then it's booked after a's.
   - Next, `call c j 55000 100 60000` gets `refused too_soon shortest_wait=66002`, though the link is unused from 50001 on.
   - Or next, `call c j 55000 100 urgent` is promised 66002. After `call d j 54999 10000000 600000` and `finish`, it has waited 10 s behind d's reply, which could have waited nine minutes.

   With `advance 0` after b's call, the first is accepted and the second leaves at once. You've decided that bookings aren't reordered and that promises aren't moved up, but README.md expects such refusals only "on a crowded link". Should a reply that can leave now go before the next call is judged?
2. **One app's urgent repeat can shut out every other app,** if its reply takes longer on the air than its period. No round is skipped as `too_soon`, since each is promised a later time. After `repeat video j 0 2000000 urgent 1000` and `advance 60000`, `call chat send 0 100 urgent` is promised 62 s later, and `call maps tile 0 100 30000` is refused. After `advance 2000000` more, chat's call gets `refused too_many_calls`. Should such a repeat be refused, or its rounds be skipped?
3. **Holding can cost more than the 24% in NOTES.md.** `call a j 14000 100 urgent`, `call b j 0 16000000 46000`, `advance 9000` and `call c j 8000 100 urgent` cost 54.5 J against 38.5 J, or 42% more, since b waits for both urgent replies with the radio idle. The report shows the loss. That was the worst that a search over two or three calls found, and with replies of up to 2 KB it found none over 0.01%.
4. **One mistyped command loses the phone.** `Report`, `# a comment`, a byte order mark or a name in Latin-1 gets `error not a command`, and the connection closes with its waiting calls and both bills. The same name in UTF-8 only gets the usage. Should a connection that has had a call accepted stay open?
