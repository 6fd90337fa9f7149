# pacer
This package tells a program that sends a lot of data when to send each message, so that it uses all of the network path without building a queue on it.

A sender that only slows down when messages are lost fills every queue along the way, which delays everyone. The pacer works as BBR does instead. You tell it when each message left and when the receiver acknowledged it. From those times it learns how fast the path is, and it spaces your messages to match. It also backs off when losses or routers show congestion. It reads no clock, does no I/O and never waits, so the sending is up to you.

To get started, read [Running a sender](#running-a-sender). The later sections are there for when you need them:
- [How it works](#how-it-works) explains the terms that the rest use.
- [What's proved](#whats-proved) and [What's only tested](#whats-only-tested) say what you can rely on.
- [Limits](#limits) lists where it does badly, by topic.
- [The exact rules](#the-exact-rules) and [Measurements](#measurements) have the details.

## Running a sender
Add the package with `stet add DIR net/pacer`, where DIR is this folder. Make one `Pacer` for each sender, and then repeat these steps:

1. Ask `next_departure` for the *departure time*, which is when your next message may leave, and wait until then.
2. Send the message, and report it with `record_send`. It's now *in flight*.
3. Report its acknowledgment with `record_ack`, or call `record_loss` if you give up on it.
4. Call `record_idle` whenever you have nothing to send.

If too much is in flight, there's no departure time. Ask again after an acknowledgment or a loss.

This program sends 5,000 messages over a pretend path:

```stet
import net/pacer { Pacer, Settings }

fn main() {
  var sender = Pacer(Settings { max_message_size: 1200 })
  var now = Clock.monotonic(), next_id = 0

  // The pretend path carries one message in each millisecond, and acknowledges it 50 ms later.
  var acks = Deque<(Int, MonotonicTime)>(), path_free_at = now

  while next_id < 5000 {
    // There's no departure time while too much is in flight.
    departure = sender.next_departure(now) else MonotonicTime.distant_future()

    // A real sender waits for whichever comes first. This one just moves its clock on.
    if acks.first() is some((id, acked_at)) and acked_at <= departure {
      now = acked_at
      sender.record_ack(id, now)
      acks.pop_front()
    } else {
      now = departure
      sender.record_send(next_id, 1200, now)
      path_free_at = max(path_free_at, now) + 1ms
      acks.push_back((next_id, path_free_at + 50ms))
      next_id += 1
    }
  }

  sender.record_idle()  // Say so whenever you run out of data.

  model = sender.model()
  round_trip = model.round_trip else panic("messages have been acknowledged")
  Console.print("The path carries {model.delivery_rate} bytes a second.")
  Console.print("Its round trip is {round_trip}.")
}
```

It prints:

```
The path carries 1200000 bytes a second.
Its round trip is 51ms.
```

demo/simulation.stet has a fuller sender's loop for you to copy, which handles losses too. The demo runs that loop on a path that changes, and prints what the pacer makes of it:

    stet build demo/main.stet -o tmp/demo && tmp/demo

### The calls
| Call | What it does |
|-|-|
| `next_departure(now)` | Returns when the next message may leave, or none while too much is in flight. Asking reserves nothing. |
| `record_send(id, size, at)` | Reports a send. Ids have to rise, so a message that's sent again needs a new one. |
| `record_ack(id, at, is_marked)` | Reports an acknowledgment. They may come in any order of ids. Pass `is_marked: true` if it carries a *mark*, which is a router's warning of congestion (ECN). |
| `record_loss(id)` | Gives up on a message. Finding losses is your job, and so is waiting longer between tries when nothing answers. The sooner you find them, the better, as [Random loss](#random-loss) shows. |
| `record_idle()` | Reports that you have nothing to send. Without it, a slow sender looks like a slow path. |
| `record_path_change()` | Reports that you've moved to another path, and gives up on every message in flight. |
| `is_in_flight(id)` | Says whether a message is still waiting for an acknowledgment or a loss. |
| `model()` | Returns the *model*, which is what the pacer now believes and does. [How it works](#how-it-works) explains its fields. |

A report of a message that isn't in flight returns false. A report fails with a `Refusal` if its size is out of range, its id doesn't rise, or its time is out of order. A send is out of order if it's before the last send. An acknowledgment is out of order if it's before its own send or the last acknowledgment.

### The settings
A *full* message has the largest size. A *burst* is the few messages that may leave at once after a wait. The *round trip* is the time from a send to its acknowledgment.

| Setting | Default | What it's for |
|-|-|-|
| `max_message_size` | 1500 | It's the size of a full message, in bytes. The burst goes by it, and so does how much may be in flight at first. One that's far above your usual size makes a long queue at the start. |
| `burst_messages` | 10 | It's how many full messages a burst has. Make the burst last as long as your timer can be late: at 1 Gbit/s, 1 ms is 84 messages. A burst joins the queue all at once. So one that lasts many round trips makes the queue long, and one that doesn't fit in the queue counts as congestion. |
| `initial_round_trip` | 100ms | It's a guess that sets how fast you send until the first acknowledgment. |
| `loss_tolerance` | 5 | It's the percentage of what you send, from 0 to 100, that may be lost without counting as congestion. |

Random loss can't be told from congestion, so **set `loss_tolerance` to at least twice the percentage that your link loses.** That matters most on a path that holds many messages. A tolerance of 100 ignores losses altogether, so don't use it on a network that others share, unless its routers mark.

### When the path changes
Call `record_path_change()` as soon as you know that your messages take another path, as when a phone moves from Wi-Fi to mobile. Call it before you send on the new path. It's never refused. Don't call it for a loss or a timeout on the same path, since it forgets congestion and has to learn the path again.

- The model becomes that of a new pacer with your settings, and the new path is learned as a new pacer would learn it.
- Every message in flight is given up. That isn't congestion, and later reports of those messages are ignored. **Resending them is your job,** under new ids. The pacer doesn't list them, so keep your own record of what's unacknowledged.
- Ids and times still have to be in order with those from before.
- Your next departure time stays where it was, and a change earns no extra burst. The new spacing begins with that send.

## How it works
**It estimates the path.** Each acknowledgment gives a *sample* of how fast the path delivered your data. The *rate*, or the *estimate*, is the highest recent sample. The pacer also keeps the lowest recent round trip. The *path's size* is the one times the other, which is how much the path holds with no queue. The pacer counts time in *rounds*, each of about one round trip.

**It allows for a sender with little to send.** You're *busy* while you have data waiting. When you have none, you've *run dry*, and the gap is a *lull*. A sample that takes in a lull measures you and not the path, so it never lowers the rate if you reported the lull.

**It allows for uneven acknowledgments.** On some links, such as Wi-Fi, they're held up and then arrive together. A *bunch* is the bytes by which they've run ahead of the rate, and the *largest bunch* is that of the last ten busy rounds. The *room* is the path's size plus the largest bunch.

**It controls your sending in two ways.** The *pace* is how fast messages leave. It has a *floor*, so that heavy loss doesn't leave you stalled. The *window* is how much may be in flight, and the *flight* is how much is. After congestion, a *ceiling* holds the window down, and then slowly grows back.

**It cycles through phases.** In *the start*, it raises the pace quickly until the path is full. From then on it speeds up briefly to look for a higher rate, drains the queue that this made, and cruises. About every ten seconds it has a *quiet spell*, when it sends very little, so as to remeasure the round trip with no queue.

`model()` shows all this in its fields `phase`, `delivery_rate` (the rate), `round_trip`, `pacing_rate` (the pace), `window`, `in_flight` and `ceiling`. Sizes are in bytes, and rates are in bytes a second. The pacer's memory grows with the messages in flight, at about 120 bytes each.

## What's proved
The statements below hold for every sequence of reports, including marks and changes of path. They're the laws in laws/, and the claims on the calls in pacer.stet.

They set limits, and **none says that the path is filled or that its queue is short.** An estimate that stayed far too low would meet them all. That the rate, the pace and the window are right is only tested.

### The rate and the round trip
- Once you call `record_idle`, no acknowledgment of a message that was then in flight lowers the rate. The same goes for the messages that you send next, until the first of those is acknowledged.
- Nothing but an acknowledgment or a change of path changes the rate.
- If you never send faster than some rate, even from one message to the next, the estimate never passes that rate. That holds however the acknowledgments are bunched or reordered.
- If you send in bursts, but never get more than one burst ahead of some rate, the estimate can pass that rate by at most one burst per round trip. That holds however the acknowledgments come, and goes by the shortest round trip that you've ever had.
- The model's round trip is the lowest of those that ended on the present path in the ten seconds up to the last acknowledgment.

### Departures and the pace
- Departure times never go backward, as long as your `now` doesn't. That holds even if you send early.
- If you keep to your departure times, then in any span of time you send at most one burst, plus what the highest pace at your sends allows in that span.
- After a send that's on time, the next departure is no further off than that message takes at the pace, rounded up to a microsecond, unless the window is full.
- A message gets no burst if it's sent in a quiet spell, or fills the ceiling as [Congestion](#congestion) says. Nor does the one that follows it. Each holds up the next departure for at least as long as it takes at the pace.
- The pace is never under the present path's floor, up to the highest rate of 10^15 bytes a second.
- Say that a message has just been acknowledged, after a round trip that took some time, and you send another of its size at your departure time. The wait after that send is at most two such round trips, or 5 microseconds if that's longer, unless the window is full. The wait before it was set by the earlier pace, and can be far longer.
- Once the start is over, an acknowledgment never leaves the pace above both the estimate and the path's true rate, except while speeding up. That assumes that the message's round trip was at least its size over the path's rate. Behind a rate limiter that drops and doesn't queue, it can be shorter, and the floor then floods the path.

### Reports
- A message is in flight from its send until its own acknowledgment, its loss or a change of path. With none in flight, you always get a departure time.
- A report is refused only for its size, its id or its time, exactly as [The calls](#the-calls) says. One that's refused or ignored changes nothing.

### Losses and marks
- The window is never above the ceiling, and the ceiling is never under four full messages.
- A loss or a mark sets the ceiling and the phase exactly as [Congestion](#congestion) says, and a loss that isn't congestion changes neither. That goes by the pacer's own measure of the largest bunch, which is only tested.
- A marked acknowledgment gives the same rate, round trip and bytes in flight as an unmarked one.
- Short of a change of path, the ceiling is raised or lifted only at the end of a busy round without congestion. It always is then, up to 2^63 - 1 bytes, if the round's last acknowledgment is unmarked. When a round ends, and whether you were busy in it, are only tested.
- With a tolerance of 100 and no marks, there's never a ceiling, and no loss changes the phase.

### Changes of path
- Just after a change, the model is a new pacer's. There's a departure time, and if there was one before, it's the same, however far off.
- A message from before a change is ignored from then on, whatever else is reported.
- After a change, the model stays that of a new pacer that's given the same accepted reports. The proof stops if you send again with nothing in flight, and the new pacer would have had a different departure time for that send. Just one of the two may then count that send as following a lull.

The total that's been sent on a path is checked at run time, and the pacer would panic at 2^63 bytes.

## What's only tested
tests/model.tests compares the pacer with a plain log of generated reports, which starts again at each change of path. It checks these rules:
- Each sample is the lower of how fast its own data left and how fast it was acknowledged.
- The rate is the highest sample of the last ten busy rounds.
- A lull that you didn't report doesn't lower the rate, if it left the path empty for a round trip. Nor does a message that was sent in a quiet spell.
- The start ends after three busy rounds in which the rate didn't grow by a quarter, unless congestion ends it.
- The ceiling grows by steps that double, and is lifted on reaching the window.
- The pace and the window follow from the rate, the round trip, the phase, the largest bunch, the ceiling and the messages that later ones have overtaken. The pace is raised to exactly the floor if it would be under it.

The phases are tested by examples, and tests/clocks.tests checks that a coarse clock doesn't stall the sender.

That the path is filled and its queue is short is tested on simulated paths, in tests/paths/. A path's *buffer* is the most that its queue can hold.

| File | What it tests |
|-|-|
| steady.tests | Paths are slow, fast or long, and the sender's timer may be late. |
| sizes.tests | Messages are small, or of mixed sizes. |
| uneven.tests | Acknowledgments are bunched, reordered or late by a random amount, on paths that may also mark or drop. |
| buffers.tests | Paths mark, or have a small buffer. |
| random_loss.tests | Paths lose messages at random, and a loss may be found by a timeout. |
| recovery.tests | A path is soon filled again after heavy loss, marks, a slow spell or being cut off, even if acknowledgments are uneven. |
| switching.tests | A path changes, with or without a report, and the new one is soon filled. |
| streams.tests | Running dry for up to an hour doesn't wear the rate down. The laws cover just the samples around each lull. |
| sharing.tests | Up to twenty pacers share a path, which may drop or mark. |
| video.tests | A video's bursts don't starve an upload on a path that marks, whether or not the video has a pacer. |

No test has a rate limiter, a sender that halves its window, or a path that's shared between different delays.

## Limits
A path is described here by its rate and its *delay*, which is its round trip with no queue. "Marks at 5 ms" means that it marks a message that has to queue for longer than that.

### If acknowledgments come unevenly
- The pacer puts a short queue before a full path, and it overrates the path. [Uneven acknowledgments](#uneven-acknowledgments) has the figures.
- Bunches hold whole messages, so they make the rate inexact, whether or not you run dry. It's usually within a few percent, but with under ten messages in each, it can be a tenth too low.
- If a path has been so slow from its start that it has never shown a bunch, and then speeds up, you can be left at one message in each bunch. That happened in 1 of 5,000 simulated transfers that began badly. Reporting a change of path ends it.

### If you often have nothing to send
- A sample can't lower the rate if you had nothing to send, either when its data left or when it was acknowledged. So if you run dry in every round trip, or your batches each leave within one, you never learn that the path has slowed. After a drop from 100 to 1 Mbit/s, batches of 375 kB go on queueing for 1.5 s.
- If you keep running dry, your batches leave at 125% of the rate, so they queue a little longer than a busy sender's messages. At 10 Mbit/s and 40 ms, batches of 90 kB have a mean queue of 15 ms.
- The ceiling only grows while you're busy. If you run dry in every round trip or two, it stays where congestion left it.

### If the path is very short, long or slow
- Your clock has to be finer than the round trip. A coarser one doesn't stall you, but the pace can settle at one message in each tick.
- Quiet spells are ten seconds apart on any path, so they cost a long one more. With a delay of 600 ms, 88% of the path is used, and with 2 s, 70% is.
- On a path that holds only one message, the floor is close to the path's rate, so draining does less. At 100 kbit/s and 5 ms, the mean queue is about 35 ms, where a message takes 120.
- On a very slow path, the start queues for seconds. At 9.6 kbit/s it takes a minute, and queues for 15 s.

### If the path loses messages
- Whatever the tolerance, the path isn't filled while about a fifth or more of the messages are lost at random. At 100 Mbit/s, 40 ms and a tolerance of 100, 72% of its rate is delivered with 15% lost, under 60% with 20%, and under 10% with 25%.
- Growing back from the floor takes tens of round trips. At 10 Mbit/s, that's about 5 s with a delay of 100 ms, and 40 s with 600 ms.
- A tiny message sets a tiny floor. If you mix messages of a byte with full ones, recovering from heavy loss can still take minutes.
- One early loss lengthens the start. At 100 Mbit/s and 200 ms, if the sixth message is lost, the path is filled after about 11 s, and not 2.

### If the path has a small buffer or a rate limiter
- A buffer that holds less than half a burst overflows when you resume after a lull, and the ceiling then has to grow back. At 40 ms, with a buffer of three messages, that takes up to a second at 10 Mbit/s and two at 100 Mbit/s. A `burst_messages` of 3 avoids it. If you always have data, 95% of either path is used.
- The floor holds behind a rate limiter that drops and doesn't queue, even where it floods it. Behind one of 1 Mbit/s, on a link of 100 Mbit/s and 2 ms, 82% of the messages are lost for as long as you send.

### If other senders share the path
- The pacer can crowd out a sender that halves its window at a loss or a mark. With a buffer of 40 ms, it takes about 70% of the path from one. At 100 Mbit/s and 40 ms, with marks at 5 ms or a buffer of 10 ms, it takes 91% and leaves 6%.
- Many pacers on a small buffer keep losing messages. At 10 Mbit/s and 40 ms, ten on a buffer of 25 kB lose 12 to 20% of them.
- Pacers with different delays share unevenly. At 100 Mbit/s, with a buffer of 20 ms, one with 10 ms gets about 22%, and one with 100 ms gets 77%. If acknowledgments come in bunches, pacers with the same delay can share unevenly too. On a path that marks, one may get only a quarter of an even share.
- A path that several pacers share is filled, but if it neither drops nor marks, its queue is long. At 10 Mbit/s and 40 ms, the mean is about 35 ms with two pacers and 160 ms with ten. In an endless buffer, ten that join in turn drive it to 6 s for a while, and to 40 s at 100 kbit/s.

### If a video shares a path that marks
- You can't tell whose bursts drew your marks, and your ceiling doesn't grow in a round that has any. So beside a video whose frames draw marks, part of the path can stay empty. At 10 Mbit/s and 20 ms, with marks at 5 ms and frames of ten messages 30 times a second, 66% is used, and you get 30%. **A smaller burst helps:** 98% is used if the video's `burst_messages` is 1.
- How much you get beside such a video depends on when you join, and on how its frames fall in your round trip. At 40 ms, with frames of 14 messages, one run in a hundred gets under 30% of the path, and the worst of 300 got 16%. Beside videos that take a third to half of a path, about one run in thirty gets under half of what's left. Long bursts can hold you to four messages in flight. At 24 Mbit/s and 33 ms, beside frames of 56 messages that leave at once 17 times a second, you can get 3%, though half of the path is free.

### If you change paths
- A change of path never brings a departure time forward, so the first message after it still waits for the old pace. If you sent on time, that's at most what your last message takes at that pace. It's usually milliseconds, but after heavy loss with tiny messages it can be many minutes. After ten minutes of 95% loss at 600 ms, with messages of 1,500 bytes and 1 byte in turn, the worst of 400 runs waited for 20 minutes. If you can't wait, make a new `Pacer`.

## The exact rules
NOTES.md has a few finer points, including how the window is worked out.

### The phases
The rate is the highest sample of the last ten rounds in which you were busy. The round trip is the lowest in the ten seconds up to the last acknowledgment. Each phase sets the pace as a share of the rate:

| Phase | Pace | When it ends |
|-|-|-|
| `starting` | 277% | It ends when the rate hasn't grown by a quarter in three rounds, or congestion ends it. |
| `speeding_up` | 125% | It ends with a round in which you were busy, but may go on for longer, as [Speeding up](#speeding-up) says. |
| `draining` | 75% | It ends when the queue has gone, or after three rounds. |
| `cruising` | 99% | It ends after six rounds, or sooner if the rate has just grown. |
| `quiet` | 50%, with two messages in flight | Once the queue has gone, it lasts for the longer of 200 ms and a round trip. |

Acknowledgments that come unevenly make the highest sample too high. So while they do, and more is in flight than the room, draining and cruising go up to an eighth slower.

### Speeding up
With only a few messages in each bunch, one round of speeding up may not show a higher rate. So a speeding up is *long* if the rate has grown by over an eighth since the last one, or if it's the sixth since a long one.

That only matters if some bunch on this path has been over half of the path's present size. A long one then goes on for whole rounds, until twice the largest bunch and five of your largest acknowledged messages have been acknowledged.

While speeding up, an acknowledgment that doesn't count as busy makes the speeding up begin again, as a long one. So if you keep running dry, you spend most of your time speeding up, and your busy rounds measure the path and not the pace.

### Quiet spells
A quiet spell comes every ten seconds, unless it's put off. The round trip is *remeasured* by a quiet spell, by a new lowest round trip, or by one that's timed with nothing else in flight. Each of those puts the next spell off by ten seconds.

So does an acknowledgment that doesn't count as busy, if it comes while speeding up. Its round trip has to be at most an eighth over what the model's was when that was last remeasured.

A message that's sent in a quiet spell gets no burst. Nor does the one that follows it, however much later that leaves, and even after a change of path.

### The floor
In every phase, the pace is at least the size of the last message that was acknowledged, over that message's own round trip, rounded down to whole bytes a second. An acknowledgment whose round trip took no time leaves the floor as it was. There's no floor until an acknowledgment has set it.

### Congestion
At first there's no ceiling. Once there is, the window is held to it in every phase. Each loss or mark that counts as congestion *proposes* a ceiling, and the ceiling comes down to that, but never under four full messages.

**A loss** is judged by three amounts:
- Its *flight* is the bytes that were in flight just after the lost message left.
- Its *toll* is the bytes that have been reported lost since then, its own included. The loss is *heavy* if that's at least four full messages.
- Its *traffic* is the bytes that have been reported acknowledged or lost since then, its own included, or its flight if that's more.

A loss is congestion if its toll is more than the tolerated share of its traffic, and never at a tolerance of 100. It proposes its flight less its toll, or the room if that's higher. But if it's heavy and the toll is over half of the traffic, it proposes just its flight less its toll.

**A mark** is congestion at any tolerance. But if the phase is `starting` once its acknowledgment has been taken in, it only counts if its round trip was over one and a half times the model's.

A mark proposes the room. If it shows a *standing queue*, it proposes the ceiling less an eighth, if that's lower. It shows one if all of these hold:
- It ends a round in which every acknowledgment was marked.
- The last unmarked acknowledgment on this path, if there was one, came at least 200 ms before it.
- Its round trip, or the one that ended the round before, was over 33/32 of the model's.

**Congestion also ends the start** if it's a mark or a heavy loss, provided that the path's size is at least four full messages.

**The ceiling grows** when a round without congestion ends, if you were busy. It grows by one full message, then two, then four, and so on until the next congestion. It's *lifted*, which leaves no ceiling, when it grows to the window that you'd have without it. It can grow during a quiet spell, but isn't lifted until it next grows outside one.

**A message that brings the flight up to the ceiling** gets no burst if the largest bunch is at least its size. Nor does the one that follows it, however much later that leaves, and even after a change of path.

## Measurements
These all come from simulated paths.

### Steady paths
On paths of 10 and 100 Mbit/s with steady delays of 20 to 100 ms, the pacer uses at least 95% of the path, and the mean queue is under an eighth of the delay.

### Paths that change
If you report no change:
- When a path slows down, the queue is long for ten rounds, until the old rate is forgotten.
- When the round trip more than doubles, the path is underused for ten seconds, and then until the rate has grown back. At 100 Mbit/s, that's about 12 seconds in all from 40 to 200 ms, and 30 from 20 to 600 ms.
- After ten minutes of 95% loss, full messages fill a path of 10 Mbit/s and 40 ms again in about two seconds. If its acknowledgments come in bunches every 100 ms, that takes about ten seconds, after either heavy loss or a slow spell.

If you report the change:
- When the delay of 10 Mbit/s goes from 40 to 200 ms, at least 95% is used from two seconds after the change.
- When 100 Mbit/s falls to 2, no message in the next three seconds queues for 200 ms.

### Uneven acknowledgments
These figures are typical of a path with a delay of 40 ms, whose acknowledgments are each late by a random time but stay in order:

| Path | Late by up to | Path used | Mean queue | Rate overrated by up to |
|-|-|-|-|-|
| 1 Mbit/s | 20 ms | 98% | 16 ms | 21% |
| 10 Mbit/s | 10 ms | 97% | 6 ms | 15% |
| 10 Mbit/s | 20 ms | 96% | 7 ms | 21% |
| 100 Mbit/s | 10 ms | 93% | 2 ms | 6% |
| 100 Mbit/s | 20 ms | 90% | 2 ms | 7% |

The later they can be for its delay, the less of a fast path is used. At 100 Mbit/s with a delay of 5 ms, about 80% is used when they're up to 20 ms late, and half when they're up to 50 ms late.

### Congested paths
These paths have 10 Mbit/s and 40 ms, unless a line says otherwise.
- One sender on a path with marks at 5 ms uses about 95% of it. That holds even if acknowledgments come in bunches every 30 or 100 ms, or are up to 20 ms late.
- When a path with a buffer of 10 kB slows to a tenth, about a sixth of the messages are lost in the next five seconds.
- Four senders on a buffer of 25 kB lose under 5% of their messages, use 98% of the path, and get about a quarter each.
- Ten senders on a path with marks at 5 ms use 99% of it, with a mean queue of 7 ms.
- On such a path of 100 Mbit/s and 100 ms, ten or twenty senders that join in turn use about 96%, with a mean queue of about 5 ms. Each gets over half of an even share. But with about one spacing of their joins in 200, one of ten gets a little less for a while, down to 43% of an even share.
- Beside a video that sends 14 messages 30 times a second, on a path with marks at 5 ms, a sender that always has data typically gets 44%. The video keeps its 50%, and the mean queue is 8 ms. With frames of ten messages, 83% of the path is used, and with eight or four, about 98%. [Limits](#if-a-video-shares-a-path-that-marks) has what can go worse.

### Random loss
With a delay of 40 ms, this much of the path's rate is typically delivered:

| Lost at random | Tolerance | 10 Mbit/s | 100 Mbit/s |
|-|-|-|-|
| 1% | 5 | 96% | 95% |
| 2% | 5 | 95% | 94% |
| 5% | 5 | 92% | 25% |
| 5% | 10 | 92% | 89% |
| 10% | 5 | 72% | 8% |
| 10% | 20 | 84% | 80% |
| 15% | 5 | 39% | 4% |
| 15% | 30 | 74% | 72% |

At 100 Mbit/s, the default tolerance begins to cost before 5%. With 3% lost, 91% is delivered, and with 4%, about 60% is. Evenly spaced loss can be worse than random. Losing every 20th message leaves 69% of 10 Mbit/s, and 88% at a tolerance of 10.

Those figures are for even acknowledgments, and for losses that are reported when their acknowledgments would have come. With up to 2% lost, bunches cost little. Late reports cost more, since draining and quiet spells wait for the lost messages. This much is delivered at the default tolerance:

| Lost at random | Reports | 10 Mbit/s | 100 Mbit/s |
|-|-|-|-|
| 2% | in bunches every 100 ms | 92% | 93% |
| 2% | each loss 200 ms after its send | 93% | 90% |
| 2% | each loss 1 s after its send | 81% | 79% |
