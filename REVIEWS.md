# Reviews

## 2027-01-07, at 63405f9
I ran the pacer on `Transfer` from demo/simulation.stet, and on a simulator of my own that adds delayed acknowledgments, loss timeouts and rate limiters. That was some 6,000 transfers, from 300 bytes a second to 1 Gbit/s, with loss, marks, bunches, jitter, reordering, mixed sizes, batches, late timers, coarse clocks and changes of path, alone and in pairs. I also tried the largest settings, the ends of time and of the ids, and two million messages in flight. Nothing panicked or was slow, and idleness cost no rate. I didn't try shared paths.

Below, the settings are the defaults, messages have 1,500 bytes, the sender always has data, and the buffer is endless.

### Bugs, worst first
**1. If acknowledgments are bunched, a spell of heavy loss can leave the sender at 2% of the path for good.**

```stet
link = Link { rate: 1_250_000, delay: 40ms, ack_interval: 100ms }
var transfer = Transfer(link)
_ = transfer.run(5s)
transfer.link.loss_percent = 50
_ = transfer.run(5s)
transfer.link = link
_ = transfer.run(120s)
expect transfer.run(1h).percent_used >= 90  // It's 2.
```

- Right: about 94%, which is what it uses with no spell of loss. NOTES.md's rules 9 and 13 promise that the path is soon filled again, and README.md's limits allow tens of round trips.
- Seen: after an hour with no loss, no queue and no ceiling, the delivery rate is 30,000 of 1,250,000. Seeds 0 to 9 all stay at 2 or 4%. With a delay of 10 ms and bunches every 30 ms, they all stay at 7%.
- A receiver that answers every tenth message, or after 25 ms, does the same with a delay of 20 ms: 6% for an hour, where it had 94%.
- It needs no loss. In place of the loss, set `link.rate` to 25,000 for 20 s, and then put it back. It stays at 4%.

**2. A path that marks is left mostly empty if its acknowledgments come unevenly.**
- Input: `Link { rate: 1_250_000, delay: 40ms, mark_queue: 5ms, ack_interval: 30ms }`, with one sender, from 20 to 60 s.
- Right: most of the path, by rule 6. It uses 97% with just the marks, and 97% with just the bunches, and README.md gives no limit for the two together.
- Seen: 12%. With bunches every 100 ms it's 7%. With `ack_jitter: 20ms` in place of the bunches it's 42%, where README.md's table has 96%.

**3. The advice on `loss_tolerance` fails if losses are found by a timeout, or acknowledgments are bunched.**
- Input: 100 Mbit/s and 40 ms, with 2% lost at random, and each loss reported 200 ms after its send. From 5 to 60 s.
- Right: about 94%. README.md says that a tolerance of twice the loss is enough, and gives that figure. It leaves finding losses to the caller, and doesn't say how soon.
- Seen: 13 to 17%. With 1% lost and a timeout of 1 s, it's 26 to 30%.
- With losses reported promptly, `Link { rate: 1_250_000, delay: 40ms, ack_interval: 100ms, loss_percent: 1 }` uses 17 to 36% from 20 to 60 s, where the table has 96%.

**4. The floor floods a path that's slow because of a rate limiter.**
- Input: a link of 100 Mbit/s and 2 ms, behind a token bucket of 1 Mbit/s and 15 kB, which drops what's over and queues nothing.
- Right: a pace near 125,000. Rule 10 says that the floor never floods a slow path.
- Seen: the delivery rate is 141,509, but the pace stays at 707,547, and 82% of the messages are lost for as long as it runs. At 100 kbit/s and 40 ms, 66% are.
- Rule 8 demands that pace, so the owner has to say which of the two gives way. Bugs 2 and 3 may need the owner too, since the ceiling's rules are theirs.

### For the owner to decide
These follow the rules as they're written, but could hurt a user.
- One lost message among the first ten makes the start five times as long. At 100 Mbit/s and 200 ms, losing the sixth fills the path after 10 s, and not 2. README.md doesn't mention it.
- The wait after a change of path, which is NOTES.md's open question, can be far more than its minute. After ten minutes of 95% loss at 600 ms, with messages of 1,500 bytes and 1 byte in turn, the first departure on the new path was over a minute off in 7 of 200 seeds, and 24 minutes off in the worst.
- At 9.6 kbit/s the start takes a minute, and queues for 15 s. README.md warns of a long queue at the start only for a `max_message_size` that's far above the usual size.

README.md gives these as limits, and they're as it says:
- After 100 Mbit/s falls to 1 with no change reported, a busy sender queues for up to 8 s, and one that sends batches of 375 kB goes on queueing for 1.5 s.
- With messages of 1,500 bytes and 1 byte in turn, recovering from heavy loss took up to 86 s.
- At 100 Mbit/s, 5% of random loss leaves 19%, and 25% leaves 4% even at a tolerance of 100.
- A clock that ticks every 15.6 ms leaves 7% of 100 Mbit/s at 0.2 ms, and quiet spells leave 70% of a path with a delay of 2 s.

The proof that a changed pacer learns as a new one does leaves out a case about lulls. In 2,000 runs of lone messages just after a change, the two ended with the same model.
