# Notes

## Open questions
None.

## Rules that must always hold
1. Having nothing to send never lowers my rate estimate, however long I go on running dry.
2. However the acknowledgments bunch up, my rate estimate is never faster than I sent the data.
3. My departure times never go backward, even at a change of path, which never brings one forward.
4. However long I was idle, I get at most one burst before I'm paced again. A change of path earns no other.
5. The model shows the highest recent delivery rate and the lowest recent round trip, and forgets old ones. After a change of path, it shows no rate, round trip or congestion from the old path, whatever I report of that path's messages.
6. If I always have data, I fill the path and its queue stays short, within the limits that README.md gives. That holds even if the path marks and my acknowledgments come unevenly. Marks clear a queue that really stands, so senders with the same delay keep it short and none is starved, whenever they join. Another sender's short bursts on a path that marks don't starve me either. Random loss of up to 2%, at the default tolerance, leaves me most of the path, even if I report each loss a second late.
7. A mistaken or repeated report changes nothing, and I'm never told to wait for an acknowledgment when nothing is in flight.
8. My pace is never below the size of my last acknowledged message over its own round trip, leaving out any that took no time or came before a change of path.
9. Backing off never stalls me. Once congestion ends, or a path stops losing my messages or speeds up again, I fill it again soon. That holds however long the trouble lasted and even if my acknowledgments come in bunches, within the limits that README.md gives.
10. The floor never floods a slow path that queues, whatever the sizes of my messages.
11. A clock that's coarser than the round trip never stalls me.
12. My window is never above my ceiling, and only a busy round without congestion raises or lifts it, unless I report a change of path.
13. With a loss tolerance of 100 and no marks, there's never a ceiling, and no loss ends the start.
14. After a change of path, I fill the new one soon, whatever the old one was like, counting from my next departure time.

## Other rules
README.md explains the terms, and gives the rest of the rules.

Sends:
- A send that's wrong in several ways is refused for its size first, then its id, and then its time.
- A message that's sent ahead of its departure time is accepted, and those after it wait longer. So is one that's sent while the window is full.
- A send may be reported after an acknowledgment that came later than it left. Its send rate is then measured up to that acknowledgment.
- The first send on a path counts as following a lull, and so does a send into a path that's been empty for a round trip. A loss has no time, so that goes by the last acknowledgment or departure time, and a flight that timed out looks like a lull too.

The pace:
- A change of pace takes effect at the next send, so a departure time that has been given out stays good until then.
- The pace that a send sets is worked out with that message already in flight.
- Until the start is over, the pace goes by at least ten messages in each round trip.
- When draining or cruising slows down for uneven acknowledgments, it leaves out the same share of the rate as the largest bunch has of the room, up to an eighth.

The window:
- A departure time is given while less than the window is in flight, so the flight can pass the window by part of a message.
- Without a ceiling, the window is ten messages until the first acknowledgment. After that it's twice the room and one burst. If it's more, it's one and a half times the room plus what's been overtaken, which is the bytes in flight less all that were sent after the newest acknowledged message.
- Outside a quiet spell, the window without a ceiling is at least four messages, or ten until the start is over. Those are full messages, but a quiet spell allows two of any size, so its window is twice the mean size of those in flight.
- A bunch is measured against the rate, or against the pace without its floor if that's higher. It counts for up to 200 ms of acknowledgments.

Rounds and phases:
- A round also ends once it has lasted both four of the lowest round trips and 200 ms.
- Only rounds in which the sender was busy, and that took time on its clock, count toward ending the start.
- A quiet spell begins the six rounds of cruising again. But if there's been no whole round of speeding up since the last spell, the rounds so far still count, and the spell waits for a speeding up that's under way. If a round of that ends in which the sender wasn't busy, the spell begins, and the speeding up goes on after it.

Congestion:
- A round's congestion is forgotten when it ends, even if the sender wasn't busy. A busy round grows the ceiling even if it took no time on the clock.
- While a quiet spell interrupts the start, any mark is congestion, and no congestion ends the start.

Ranges:
- Rates are whole bytes a second, up to 10^15. A message has up to 2^32 - 1 bytes, and a burst up to 2^24 messages. The window and the ceiling stop at 2^63 - 1 bytes.
