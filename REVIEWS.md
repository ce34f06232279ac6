# Reviews

## 2027-01-07, after `linger` (bdfdcec)
**No bug found.**

Tried on the built server:
- About 200,000 small random sessions with every command but `bodies on`, against a separate model that steps through each millisecond. Every line matched, including each app's share.
- About 120,000 sessions on the default radio, with limits and replies of up to 16 MiB. Each accepted call had one reply in time, the shares added up, a report agreed with the `finish` after it, and splitting an advance changed nothing.
- The ticket's first five cases, the end of the clock, odd numbers and names, tabs and CRLF, and lines of 256 and 257 bytes.
- 200 clients at once, clients that reset in the middle of a body, one that read nothing for over a minute, and a line sent a byte at a time.
- A week of 100 repeats (11 s), 500,000 calls (2 s), 3,000 pipelined reports with 1,000 calls waiting (22 s), and 640 MiB of bodies. The server stayed under 6 MB, and went on answering another client.

### For the owner to decide
README.md or NOTES.md names each of these gaps, and each could hurt a user. The figures are for the default radio.

1. **A limit can change the bill for sending at once.** Send `repeat a j 0 1000 600000 500`, `advance 3600000` and `report`. With no limit, that bill is 3615.3 J with 1 wakeup. After `linger 2000` it's 3075.5 J with 6, since held replies fill the 1,000 places, and 1,176 of the 7,201 rounds are skipped and left out of both bills. This follows the rules for skipped rounds, but the ticket says that this bill "takes no notice of the limit". So two runs that differ only in `linger` may not compare the same work. Should that bill count the rounds that were lost to holding?
2. **One app's held replies can get another's urgent call refused.** After `linger 2000`, that same repeat and `advance 550000`, `call chat send 0 100 urgent` gets `refused too_many_calls`. With no limit it's accepted, and due 2 ms later. Should a full phone send its held replies, or keep room for urgent calls?
3. **A limit can delay or refuse calls on a quiet phone too,** though README.md warns only of a very busy one. After `linger 2000` and `call pod fetch 3000 16000000 60000`, that reply is on the air from 44000 to 60000, where with no limit it leaves at 3000.
   - With `repeat chat poll 0 100 urgent 45000`, the urgent round at 45000 waits 15 s. With no limit it leaves at once.
   - After `advance 45000`, `call maps tile 100 1000 2000` gets `refused too_soon shortest_wait=15001`. With no limit it's accepted.

   Both follow from rules that you've decided. Should a limit hold a reply that's this long on the air?
4. **A limit holds a reply even if it's due before the radio can sleep,** which only keeps the radio awake for longer. `call a j 3000 1000 9000` costs 13.3 J with no limit. After `linger 2000` it leaves at 8999 and costs 19.3 J, with no second wakeup. Leaving at 3000 would break the ticket's first rule, so this belongs with the open question in NOTES.md. So does `repeat a j 0 1000 urgent 9000`, which kept the radio awake for the whole hour under `linger 2000`.

### What's called proved
In a copy, I planted two slips that `stet prove` passed. The tests caught each, and the committed code has neither.
- Every accepted `call`, `repeat` and `stop` turns the limit off. No claim says that they keep it.
- Of the rounds that are due together, all but the first are skipped, though they'd fit. The claim on when a round is skipped covers one round, and the claims on an advance would let it skip them all.
