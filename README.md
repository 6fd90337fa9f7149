# pacer
Tells a bulk sender when to send each message, so that it fills the path without filling the path's queue. It works as BBR does: from your send and acknowledgment times, it tracks the highest recent delivery rate and the lowest recent round trip, and paces by those instead of waiting for losses. When losses or routers' marks (ECN) show congestion, it also puts a ceiling on the flight. It reads no clock, does no I/O and never waits.

Add it with `stet add DIR net/pacer`, where DIR is this folder.

```stet
import net/pacer { Pacer, Settings }

fn main() {
  var sender = Pacer(Settings { max_message_size: 1200 })
  var now = Clock.monotonic()

  for id in 0..10 {
    // None means that too much is in flight. Ask again after an acknowledgment or a loss.
    now = sender.next_departure(now) else break
    // A real sender waits until then, sends, and reports the time that it sent at.
    sender.record_send(id, 1200, now)
  }

  sender.record_idle()  // Say so whenever you run out of data.

  for id in 0..10 { sender.record_ack(id, now + 50ms) }
  Console.print("{sender.model().delivery_rate} bytes a second")  // 240000 bytes a second
}
```

demo/simulation.stet has a whole sender's loop. The demo runs it on a path that changes, and prints what the pacer makes of it:

    stet build demo/main.stet -o tmp/demo && tmp/demo

| Call | What it does |
|-|-|
| `next_departure(now)` | Returns when the next message may leave, or none while too much is in flight. Asking reserves nothing. |
| `record_send(id, size, at)` | Reports a send. Ids have to rise, so a message that's sent again needs a new one. |
| `record_ack(id, at, is_marked)` | Reports an acknowledgment. They may come in any order of ids. Pass `is_marked: true` if it carries a congestion mark. |
| `record_loss(id)` | Gives up on a message. Finding losses, and waiting longer between tries when nothing answers, are your job. The sooner you find them, the better: see [Random loss](#random-loss). |
| `record_idle()` | Reports that you have nothing to send. Without it, a slow sender looks like a slow path. |
| `record_path_change()` | Reports that you've moved to another path, and gives up on every message in flight. See [When the path changes](#when-the-path-changes). |
| `is_in_flight(id)` | Says whether a message is still waiting for an acknowledgment or a loss. |
| `model()` | Returns the `phase`, `delivery_rate`, `round_trip`, `pacing_rate`, `window`, `in_flight` and `ceiling`. Sizes are in bytes, and rates in bytes a second. |

A report of a message that isn't in flight returns false. A report fails with a `Refusal` if its size is out of range, its id doesn't rise, or its time is out of order: a send before the last send, or an acknowledgment before its own send or the last acknowledgment.

| Setting | Default | |
|-|-|-|
| `max_message_size` | 1500 | The largest message, in bytes. The first window and the burst go by it, so one that's far above your usual size makes a long queue at the start. |
| `burst_messages` | 10 | How many full messages may leave at once. Make it last as long as your timer can be late: at 1 Gbit/s, 1 ms is 84 messages. A burst joins the queue all at once, so one that lasts many round trips makes the queue long, and one that overflows the buffer is congestion. |
| `initial_round_trip` | 100ms | A guess that sets the pace until the first acknowledgment. |
| `loss_tolerance` | 5 | The percentage of your traffic, from 0 to 100, that may be lost without counting as congestion. **A lossy link needs more:** see [Random loss](#random-loss). |

## The cycle
A round is about one round trip. The rate is the highest of the last ten rounds in which you were busy, and the round trip is the lowest in the ten seconds up to the last acknowledgment. The *path's size* is the one times the other. A *bunch* is the bytes by which acknowledgments have run ahead of the rate, and the *largest bunch* is that of the last ten busy rounds. The *room* is the path's size plus the largest bunch.

| Phase | Pace, of the rate | It lasts |
|-|-|-|
| `starting` | 277% | until the rate hasn't grown by a quarter in three rounds, or congestion ends it |
| `speeding_up` | 125% | until a round ends in which you were busy, or more if it's a long one |
| `draining` | 75% | until the queue has gone, or three rounds |
| `cruising` | 99% | six rounds, or less if the rate has just grown |
| `quiet` | 50%, with two messages in flight | until the queue has gone, and then for the longer of 200 ms and a round trip. It comes every ten seconds, unless it's put off |

A message that's sent in a quiet spell gets no burst, and nor does the one that follows it, however much later that leaves, and even after a change of path.

With only a few messages in each bunch, one round of speeding up may not show a higher rate. So a speeding up is *long* if the rate has grown by over an eighth since the last one, or if it's the sixth since a long one. If any bunch on this path has been over half of the path's present size, a long one goes on for whole rounds, until twice the largest bunch and five of your largest acknowledged messages have been acknowledged.

If you keep running dry, you spend most of your time speeding up, so that your busy rounds measure the path and not the pace. While speeding up, an acknowledgment that doesn't count as busy makes that begin again, as a long one. It also puts the quiet spell off by ten seconds, if its round trip is at most an eighth over the model's when that was last remeasured. The round trip is remeasured by a quiet spell, a new lowest round trip, or one that's timed with nothing else in flight, and each of those puts the next spell off by ten seconds.

Acknowledgments that come unevenly make the highest sample too high. So while they do, and more is in flight than the path and the largest bunch hold, draining and cruising go up to an eighth slower.

In every phase, the pace has a floor: the size of the last message that was acknowledged, over that message's own round trip, rounded down to whole bytes a second. An acknowledgment whose round trip took no time leaves the floor as it was, and there's none until one has set it. So heavy loss doesn't leave you stalled. After ten minutes of 95% loss, full messages fill a path of 10 Mbit/s and 40 ms again in about two seconds. If its acknowledgments come in bunches every 100 ms, that takes about ten seconds, after either heavy loss or a slow spell.

On simulated paths of 10 and 100 Mbit/s with steady delays of 20 to 100 ms, it uses at least 95% of the path, and the mean queue is under an eighth of the delay. When a path slows down and you report no change, the queue is long for ten rounds, until the old rate is forgotten. When the round trip more than doubles, the path is underused for ten seconds, and then until the rate has grown back. At 100 Mbit/s, that's about 12 seconds in all from 40 to 200 ms, and 30 from 20 to 600 ms.

If each acknowledgment is late by a random time but they stay in order, on a path with a delay of 40 ms, these are typical:

| Path | Late by up to | Path used | Mean queue | Rate overrated by up to |
|-|-|-|-|-|
| 1 Mbit/s | 20 ms | 98% | 16 ms | 21% |
| 10 Mbit/s | 10 ms | 97% | 6 ms | 15% |
| 10 Mbit/s | 20 ms | 96% | 7 ms | 21% |
| 100 Mbit/s | 10 ms | 93% | 2 ms | 6% |
| 100 Mbit/s | 20 ms | 90% | 2 ms | 7% |

The later they can be for its delay, the less of a fast path is used. At 100 Mbit/s with a delay of 5 ms, about 80% is used when they're up to 20 ms late, and half when they're up to 50 ms late.

## When the path changes
Call `record_path_change()` as soon as you know that your messages take another path, as when a phone moves from Wi-Fi to mobile, and before you send on it. Don't call it for a loss or a timeout on the same path, since it forgets congestion and begins the start again. It's never refused.

- The model becomes that of a new pacer with your settings, and the new path is learned as a new pacer would learn it.
- Every message in flight is given up. That isn't congestion, and later reports of those messages are ignored. **Resending them is your job,** under new ids. The pacer doesn't list them, so keep your own record of what's unacknowledged.
- Ids and times still have to be in order with those from before.
- Your next departure time stays where the old pace put it, and a change earns no extra burst. The new pace begins with that send.

On simulated paths, when the delay of 10 Mbit/s goes from 40 to 200 ms, at least 95% is used from two seconds after the change. When 100 Mbit/s falls to 2, no message in the next three seconds queues for 200 ms.

## Congestion
In every phase, the window is held to the ceiling. At first there's none. A *full* message has the largest size.

A lost message's *flight* is the bytes that were in flight just after it left. Its *toll* is the bytes reported lost since then, its own included, and it's *heavy* if that's at least four full messages. Its *traffic* is the bytes reported acknowledged or lost since then, its own included, or its flight if that's more.

| Report | It's congestion | It proposes |
|-|-|-|
| A loss | if the toll is more than the tolerated share of the traffic, and never at a tolerance of 100 | the higher of the room and the flight less the toll. Just the latter if it's heavy and the toll is over half the traffic |
| A mark | at any tolerance. But if the acknowledgment leaves the phase `starting`, only if its round trip was over one and a half times the model's | the room. If it shows a standing queue, the ceiling less an eighth, if that's lower |

A mark shows a *standing queue* if all of these hold:
- It ends a round in which every acknowledgment was marked.
- The last unmarked acknowledgment on this path, if there was one, came at least 200 ms before it.
- Its round trip, or the one that ended the round before, was over 33/32 of the model's.

Congestion lowers the ceiling to the proposal, but never under four full messages. If it's a mark or a heavy loss, it also ends `starting`, provided that the path's size is at least four full messages.

The ceiling grows when a round without congestion ends, if you were busy: by one full message, then two, then four, and so on until the next congestion. It's lifted when it grows to the window that you'd have without it. It can grow during a quiet spell, but isn't lifted until it next grows outside one.

A message that brings the flight up to the ceiling gets no burst if the largest bunch is at least its size, and nor does the one that follows it, however much later that leaves, and even after a change of path.

On simulated paths of 10 Mbit/s and 40 ms:
- One sender on a path that marks a wait of over 5 ms uses about 95% of it, even if acknowledgments come in bunches every 30 or 100 ms, or are up to 20 ms late.
- Four senders on a buffer of 25 kB lose under 5% of their messages, use 98% of the path, and get about a quarter each.
- Ten senders on a path that marks a wait of over 5 ms use 99% of it, with a mean queue of 7 ms. At 100 Mbit/s and 100 ms, ten or twenty that join in turn use about 96%, with a mean queue of about 5 ms, and each gets over half of an even share. With about one spacing in 200, one of ten gets a little less for a while, down to 43% of an even share.
- Beside a video that sends 14 messages 30 times a second, on a path that marks a wait of over 5 ms, a sender that always has data typically gets 44%. The video keeps its 50%, and the mean queue is 8 ms. With frames of ten messages, 83% of the path is used, and with eight or four, about 98%. [Limits](#limits) has what can go worse.
- When a path with a buffer of 10 kB slows to a tenth, about a sixth of the messages are lost in the next five seconds.

### Random loss
Random loss can't be told from congestion, so **set `loss_tolerance` to at least twice the percentage that your link loses.** It matters most on a path that holds many messages. With a delay of 40 ms, this much of the path's rate is typically delivered:

| Lost at random | Tolerance | 10 Mbit/s | 100 Mbit/s |
|-|-|-|-|
| 1% | 5 | 96% | 95% |
| 2% | 5 | 95% | 94% |
| 5% | 5 | 92% | 25% |
| 5% | 10 | 92% | 89% |
| 10% | 5 | 72% | 8% |
| 10% | 20 | 84% | 80% |
| 15% | 5 | 39% | 4% |
| 15% | 30 | 74% | 72% |

At 100 Mbit/s the default begins to cost before 5%: 91% is delivered with 3% lost, and about 60% with 4%. Evenly spaced loss can be worse than random. Losing every 20th message leaves 69% of 10 Mbit/s, and 88% at a tolerance of 10.

Those figures are for even acknowledgments, and losses that are reported when their acknowledgments would have come. With up to 2% lost, bunches cost little. Late reports cost more, since draining and quiet spells wait for the lost messages. At the default tolerance:

| Lost at random | Reports | 10 Mbit/s | 100 Mbit/s |
|-|-|-|-|
| 2% | in bunches every 100 ms | 92% | 93% |
| 2% | each loss 200 ms after its send | 93% | 90% |
| 2% | each loss 1 s after its send | 81% | 79% |

A tolerance of 100 ignores losses altogether, so don't use it on a network that others share, unless that marks.

## Limits
- When acknowledgments come unevenly, a short queue comes before a full path, and the rate is overrated, as the table above shows.
- A sample can't lower the rate if you had nothing to send, either when its data left or when it was acknowledged. So if you run dry in every round trip, or your batches each leave within one, you never learn that the path has slowed. After a drop from 100 to 1 Mbit/s, batches of 375 kB go on queueing for 1.5 s.
- If you keep running dry, your batches leave at 125% of the rate, so they queue a little longer than a busy sender's messages. At 10 Mbit/s and 40 ms, batches of 90 kB have a mean queue of 15 ms.
- Bunches hold whole messages, so they make the rate inexact, whether or not you run dry. It's usually within a few percent, but with under ten messages in each, it can be a tenth too low.
- If a path has been so slow from its start that it has never shown a bunch, and then speeds up, you can be left at one message in each bunch. That happened in 1 of 5,000 simulated transfers that began badly. Reporting a change of path ends it.
- Your clock has to be finer than the round trip. A coarser one doesn't stall you, but the pace can settle at one message in each tick.
- Quiet spells are ten seconds apart on any path, so they cost a long one more: 88% is used with a delay of 600 ms, and 70% with 2 s.
- Whatever the tolerance, the path isn't filled while about a fifth or more of the messages are lost at random. At 100 Mbit/s, 40 ms and a tolerance of 100, 72% of its rate is delivered with 15% lost, under 60% with 20%, and under 10% with 25%.
- Growing back from the floor takes tens of round trips. At 10 Mbit/s that's about 5 s with a delay of 100 ms, and 40 s with 600 ms.
- A tiny message sets a tiny floor. If you mix messages of a byte with full ones, recovering from heavy loss can still take minutes.
- On a path that holds only one message, the floor is close to its rate, so draining does less. At 100 kbit/s and 5 ms, the mean queue is about 35 ms, where a message takes 120.
- The floor holds behind a rate limiter that drops and doesn't queue, even where it floods it. Behind one of 1 Mbit/s, on a link of 100 Mbit/s and 2 ms, 82% of the messages are lost for as long as you send.
- One early loss lengthens the start. At 100 Mbit/s and 200 ms, losing the sixth message fills the path after about 11 s, and not 2.
- On a very slow path, the start queues for seconds. At 9.6 kbit/s it takes a minute, and queues for 15 s.
- It can crowd out a sender that halves its window at a loss or a mark. With a buffer of 40 ms, it takes about 70% of the path from one. At 100 Mbit/s and 40 ms, with marks at 5 ms or a buffer of 10 ms, it takes 91% and leaves 6%.
- You can't tell whose bursts drew your marks, and your ceiling doesn't grow in a round that has any. So beside a video whose frames draw marks, part of the path can stay empty. At 10 Mbit/s and 20 ms, with marks at 5 ms and frames of ten messages 30 times a second, 66% is used, and you get 30%. **A smaller burst helps:** 98% is used if the video's `burst_messages` is 1.
- How much you get beside such a video depends on when you join, and on how its frames fall in your round trip. At 40 ms, with frames of 14 messages, one run in a hundred gets under 30% of the path, and the worst of 300 got 16%. Beside videos that take a third to half of a path, about one run in thirty gets under half of what's left. Long bursts can hold you to four messages in flight: at 24 Mbit/s and 33 ms, beside frames of 56 messages that leave at once 17 times a second, you can get 3%, though half is free.
- Many pacers on a small buffer keep losing. At 10 Mbit/s and 40 ms, ten on a buffer of 25 kB lose 12 to 20% of their messages.
- Pacers with different delays share unevenly. At 100 Mbit/s, with a buffer of 20 ms, one with 10 ms gets about 22%, and one with 100 ms gets 77%. If acknowledgments come in bunches, pacers with the same delay can too: on a path that marks, one may get only a quarter of an even share.
- A buffer that holds less than half a burst overflows when you resume after a lull, and the ceiling then has to grow back. At 40 ms, with a buffer of three messages, that takes up to a second at 10 Mbit/s and two at 100 Mbit/s. A `burst_messages` of 3 avoids it. If you always have data, 95% of either is used.
- A change of path never brings a departure time forward, so the first message after it still waits for the old pace. If you sent on time, that's at most what your last message takes at that pace. It's usually milliseconds, but after heavy loss with tiny messages it can be many minutes. After ten minutes of 95% loss at 600 ms, with messages of 1,500 bytes and 1 byte in turn, the worst of 400 runs waited for 20 minutes. If you can't wait, make a new `Pacer`.
- The ceiling only grows while you're busy. If you run dry in every round trip or two, it stays where congestion left it.
- A path that several pacers share is filled, but if it neither drops nor marks, its queue is long. At 10 Mbit/s and 40 ms, the mean is about 35 ms with two pacers and 160 ms with ten. In an endless buffer, ten that join in turn drive it to 6 s for a while, and to 40 s at 100 kbit/s.

Memory grows with the messages in flight, at about 120 bytes each.

## What's proved
These hold for every sequence of reports, including marks and changes of path. They're the laws in laws/, and the claims on the calls in pacer.stet.

They set limits, and **none says that the path is filled or that its queue is short.** An estimate that stayed far too low would meet them all. That the rate, the pace and the window are right is only tested.

The rate and the round trip:
- Once you call `record_idle`, no acknowledgment of a message that was then in flight lowers the rate. The same goes for the messages that you send next, up to when the first acknowledgment of one of those comes.
- Nothing but an acknowledgment or a change of path changes the rate.
- If you never send faster than some rate, even from one message to the next, the estimate never passes that rate, however the acknowledgments are bunched or reordered.
- If you send in bursts, but never get more than one burst ahead of some rate, the estimate can pass that rate by at most one burst per round trip, however the acknowledgments come. That goes by the shortest round trip that you've ever had.
- The round trip is the lowest of those that ended on the present path in the ten seconds up to the last acknowledgment.

Departures and the pace:
- Departure times never go backward, as long as your `now` doesn't. That holds even if you send early.
- If you keep to your departure times, then in any span of time you send at most one burst, plus what the highest pace at your sends allows in that span.
- After a send that's on time, the next departure is no further off than that message takes at the pace, rounded up to a microsecond, unless the window is full.
- A message gets no burst if it's sent in a quiet spell, or fills the ceiling as [Congestion](#congestion) says, and nor does the one that follows it. Each holds up the next departure for at least as long as it takes at the pace.
- The pace is never under the present path's floor, up to the highest rate of 10^15 bytes a second.
- Say that a message has just been acknowledged, after a round trip that took some time, and you send another of its size at your departure time. The wait after that send is at most two such round trips, or 5 microseconds if that's longer, unless the window is full. The wait before it was set by the earlier pace, and can be far longer.
- Once the start is over, an acknowledgment never leaves the pace above both the estimate and the path's rate, except while speeding up. That assumes that the message's round trip was at least its size over the path's rate. Behind a rate limiter that drops and doesn't queue, it can be shorter, and the floor then floods the path.

Reports:
- A message is in flight from its send until its own acknowledgment or loss or a change of path, and with none in flight, you always get a departure time.
- A report is refused only for its size, its id or its time, exactly as listed under the table of calls. One that's refused or ignored changes nothing.

Congestion:
- The window is never above the ceiling, and the ceiling is never under four full messages.
- A loss or a mark sets the ceiling and the phase exactly as [Congestion](#congestion) says, and a loss that isn't congestion changes neither. That goes by the pacer's own measure of the largest bunch, which is only tested. A marked acknowledgment gives the same rate, round trip and bytes in flight as an unmarked one.
- Short of a change of path, the ceiling is raised or lifted only at the end of a busy round without congestion. It always is then, up to 2^63 - 1 bytes, if the round's last acknowledgment is unmarked. When a round ends, and whether you were busy in it, are only tested.
- With a tolerance of 100 and no marks, there's never a ceiling, and no loss changes the phase.

Changes of path:
- Just after a change, the model is a new pacer's. There's a departure time, and if there was one before, it's the same, however far off.
- A message from before a change is ignored from then on, whatever else is reported.
- After a change, the model stays that of a new pacer that's given the same accepted reports. The proof stops if you send again with nothing in flight, and the new pacer would have had a different departure time for that send. Just one of the two may then count you as having been idle.

The total that's been sent on a path is checked at run time, and the pacer would panic at 2^63 bytes.

## What's only tested
tests/model.tests compares the pacer with a plain log of generated reports, which starts again at each change of path, for these:
- Each sample is the lower of how fast its own data left and how fast it was acknowledged.
- The rate is the highest sample of the last ten busy rounds.
- A lull that you didn't report doesn't lower the rate, if it left the path empty for a round trip. Nor does a message that was sent in a quiet spell.
- The start ends after three busy rounds in which the rate didn't grow by a quarter, unless congestion ends it.
- The ceiling grows by steps that double, and is lifted on reaching the window.
- The pace and the window follow from the rate, the round trip, the phase, the largest bunch, the overtaken messages and the ceiling, and the pace is raised to exactly the floor if it would be under it.

The phases are tested by examples. That the path is filled and its queue is short is tested in tests/paths/, on simulated paths that are slow, fast, long, lossy, marking, short of buffer, changing or cut off for a time, with acknowledgments that are bunched, reordered or late by a random amount, and with a sender whose timer is late or whose messages are small or of mixed sizes. So is how soon the path is filled again after heavy loss or marks, and how soon a new one is filled after a change. tests/clocks.tests checks that a coarse clock doesn't stall the sender.

That folder also has paths that lose, mark or slow down while acknowledgments are bunched or late, and losses that are found by a timeout. tests/paths/streams.tests checks that running dry for up to an hour doesn't wear the rate down. That's only tested, since the laws cover just the samples around each lull.

tests/paths/sharing.tests has paths that up to twenty pacers share, some of which drop or mark. tests/paths/video.tests runs an upload beside videos, with and without a pacer, on paths that mark. That their bursts don't starve it is only tested. No test shares a path with a sender that halves its window or between different delays, or has a rate limiter.
