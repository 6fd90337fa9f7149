# Reviews

## 2027-01-07, at 63405f9
I ran the pacer on `Transfer` from demo/simulation.stet, and on a simulator of my own that adds delayed acknowledgments, loss timeouts and rate limiters. That was some 6,000 transfers, from 300 bytes a second to 1 Gbit/s, with loss, marks, bunches, jitter, reordering, mixed sizes, batches, late timers, coarse clocks and changes of path, alone and in pairs. I also tried the largest settings, the ends of time and of the ids, and two million messages in flight. Nothing panicked or was slow, and idleness cost no rate. I didn't try shared paths.

Below, the settings are the defaults, messages have 1,500 bytes, the sender always has data, and the buffer is endless.

### Bugs, worst first
**1. If acknowledgments are bunched, a spell of heavy loss can leave the sender at 2% of the path for good.**

```stet
link = Link { rate: 1_250_000, delay: 40ms, ack_interval: 100ms }
var transfer = Transfer(link)
_ = transfer.run(5s)
transfer.link.loss_percent = 50
_ = transfer.run(5s)
transfer.link = link
_ = transfer.run(120s)
expect transfer.run(1h).percent_used >= 90  // It's 2.
```

- Right: about 94%, which is what it uses with no spell of loss. NOTES.md's rules 9 and 13 promise that the path is soon filled again, and README.md's limits allow tens of round trips.
- Seen: after an hour with no loss, no queue and no ceiling, the delivery rate is 30,000 of 1,250,000. Seeds 0 to 9 all stay at 2 or 4%. With a delay of 10 ms and bunches every 30 ms, they all stay at 7%.
- A receiver that answers every tenth message, or after 25 ms, does the same with a delay of 20 ms: 6% for an hour, where it had 94%.
- It needs no loss. In place of the loss, set `link.rate` to 25,000 for 20 s, and then put it back. It stays at 4%.

**2. A path that marks is left mostly empty if its acknowledgments come unevenly.**
- Input: `Link { rate: 1_250_000, delay: 40ms, mark_queue: 5ms, ack_interval: 30ms }`, with one sender, from 20 to 60 s.
- Right: most of the path, by rule 6. It uses 97% with just the marks, and 97% with just the bunches, and README.md gives no limit for the two together.
- Seen: 12%. With bunches every 100 ms it's 7%. With `ack_jitter: 20ms` in place of the bunches it's 42%, where README.md's table has 96%.

**3. The advice on `loss_tolerance` fails if losses are found by a timeout, or acknowledgments are bunched.**
- Input: 100 Mbit/s and 40 ms, with 2% lost at random, and each loss reported 200 ms after its send. From 5 to 60 s.
- Right: about 94%. README.md says that a tolerance of twice the loss is enough, and gives that figure. It leaves finding losses to the caller, and doesn't say how soon.
- Seen: 13 to 17%. With 1% lost and a timeout of 1 s, it's 26 to 30%.
- With losses reported promptly, `Link { rate: 1_250_000, delay: 40ms, ack_interval: 100ms, loss_percent: 1 }` uses 17 to 36% from 20 to 60 s, where the table has 96%.

**4. The floor floods a path that's slow because of a rate limiter.**
- Input: a link of 100 Mbit/s and 2 ms, behind a token bucket of 1 Mbit/s and 15 kB, which drops what's over and queues nothing.
- Right: a pace near 125,000. Rule 10 says that the floor never floods a slow path.
- Seen: the delivery rate is 141,509, but the pace stays at 707,547, and 82% of the messages are lost for as long as it runs. At 100 kbit/s and 40 ms, 66% are.
- Rule 8 demands that pace, so the owner has to say which of the two gives way. Bugs 2 and 3 may need the owner too, since the ceiling's rules are theirs.

### For the owner to decide
These follow the rules as they're written, but could hurt a user.
- One lost message among the first ten makes the start five times as long. At 100 Mbit/s and 200 ms, losing the sixth fills the path after 10 s, and not 2. README.md doesn't mention it.
- The wait after a change of path, which is NOTES.md's open question, can be far more than its minute. After ten minutes of 95% loss at 600 ms, with messages of 1,500 bytes and 1 byte in turn, the first departure on the new path was over a minute off in 7 of 200 seeds, and 24 minutes off in the worst.
- At 9.6 kbit/s the start takes a minute, and queues for 15 s. README.md warns of a long queue at the start only for a `max_message_size` that's far above the usual size.

README.md gives these as limits, and they're as it says:
- After 100 Mbit/s falls to 1 with no change reported, a busy sender queues for up to 8 s, and one that sends batches of 375 kB goes on queueing for 1.5 s.
- With messages of 1,500 bytes and 1 byte in turn, recovering from heavy loss took up to 86 s.
- At 100 Mbit/s, 5% of random loss leaves 19%, and 25% leaves 4% even at a tolerance of 100.
- A clock that ticks every 15.6 ms leaves 7% of 100 Mbit/s at 0.2 ms, and quiet spells leave 70% of a path with a delay of 2 s.

The proof that a changed pacer learns as a new one does leaves out a case about lulls. In 2,000 runs of lone messages just after a change, the two ended with the same model.

## 2027-01-07, at e7d7762
I looked where the review above didn't, in some 4,500 simulated transfers. Most were of senders that keep running dry, for up to four hours, and of paths that up to 50 senders share. Those paths drop, mark or run CoDel, and the others on them are pacers with the same or another delay, senders that halve their window, or traffic that never backs off. I also tried acknowledgments reported newest first, losses that come in runs, short outages at up to 1 Gbit/s, first guesses from 0 to 60 s, and ids that are negative or far apart. Nothing panicked or was slow. README.md's example runs in a new project, the demo runs, and `stet release` passes. I didn't try the four bugs above again, and no code has changed since.

Below, the settings are the defaults, messages have 1,500 bytes, and the buffer is endless unless its size is given.

### Bugs, worst first
**5. On a path that marks, senders that join in turn can be starved for minutes, behind a standing queue.**

```stet
// In tests/sharing.tests. It's the last test there, on a faster and longer path.
trial = Trial { rate: 12_500_000, delay: 100ms, senders: 10, mark_queue: 5ms }
outcome = trial.run(100s, 200s)
expect outcome.mean_queue < 20ms  // It's 60 ms.
expect outcome.percents_used.all(percent => percent >= 5)  // Four have under 2, and one has 33.
```

- Right: a queue of about 5 ms, and about a tenth each, which is what the same senders get with `stagger: 2s`. Rule 6 promises a short queue, and README.md's limits allow a long one on a shared path only "if it neither drops nor marks".
- Seen: the mean queue is twelve times the wait that draws a mark, and the shares are 1, 0, 3, 7, 9, 18, 1, 21, 1 and 33%. It's much the same from 300 to 400 s, and has cleared after that.
- With `senders: 20, stagger: 1s`, the mean queue is 174 ms, and the shares go from under 1% to 30%. From 500 to 600 s it's still 140 ms.
- It depends on when they join. With ten senders, 5 of 11 staggers from 0.5 to 3 s gave a mean queue over 35 ms, and with twenty, 5 of 11 gave one over 30 ms. `ack_jitter: 1ms` doesn't cure the case above. It was rare on slower paths: 1 of 600 random groups of two to ten senders, at 10 to 50 Mbit/s.

**6. A sender that keeps running dry loses half of its rate estimate or more, though it reports every lull.**

```stet
// The path has 10 Mbit/s and 40 ms. The sender is busy for 5 s, and then has a message every 4 ms.
var pacer = Pacer(), acks = Deque<(Int, MonotonicTime)>(), id = 0, waiting = 0
start = Clock.monotonic()
var free_at = start
for tick in 0..36_000_000 {  // An hour.
  now = start + tick * 100us
  while acks.first() is some((acked, at)) and at <= now {
    pacer.record_ack(acked, now)
    acks.pop_front()
  }

  if tick < 50_000 { waiting = 10 } else if tick % 40 == 0 { waiting += 1 }
  while waiting > 0 and pacer.next_departure(now) == now {
    id += 1
    waiting -= 1
    pacer.record_send(id, 1500, now)
    free_at = max(free_at, now) + 1200us
    acks.push_back((id, free_at + 40ms))
  }

  if waiting == 0 { pacer.record_idle() }
}

expect pacer.model().delivery_rate >= 1_200_000  // It's 672,169.
```

- Right: about 1,250,000, which is the estimate at 5 s. It stays there if the sender always has data, or has a message every 12 ms. The path never changes or loses anything, and rule 1 says that having nothing to send never lowers the estimate.
- Seen: 1,117,788 after ten minutes, 865,384 after thirty, and 672,169 after an hour. With a message every 6 ms, it's 35% of the path's rate after two hours. With ten messages 30 times a second and a delay of 100 ms, as video might have, it's 52% after an hour.
- Of 500 random streams that used 3 to 60% of their path, 58 fell under 80% of its rate within twenty minutes.
- The harm is mostly to a caller that reads `delivery_rate`, say to choose a bit rate. Once the sender above was busy again, it filled the path within half a second.
- The proved claims about idleness cover only the samples around a lull, so they don't rule this out. `Transfer` keeps no data waiting from one `run` to the next, so the snippet has its own loop.

### For the owner to decide
These break no rule as it's written, but could hurt a user, or others on the network.
- It can crowd out a sender that halves its window. README.md gives only "about 70%", with a buffer of 40 ms. At 100 Mbit/s and 40 ms, on a path that marks a wait of 5 ms or has a buffer of 10 ms, the pacer takes 91% and leaves the other 6%. Two of the other kind get 42 to 45% each.
- Senders that share a small buffer still lose much, for as long as they run. README.md gives only the four that lose under 5%. On that same path, ten lose 12 to 15%, and some get under 2% of it. At 10 Mbit/s and 2 ms, with a buffer of 5 ms, four lose 28%.
- Pacers with different delays share unevenly, which README.md doesn't mention. At 100 Mbit/s, with a buffer of 20 ms or more, one with 10 ms gets 13%, and one with 100 ms gets 85%.

## Since those reviews
Bugs 1, 2, 3, 5 and 6 are fixed. The owner settled bug 4, and the points that were theirs to decide, as limits, which README.md gives.
