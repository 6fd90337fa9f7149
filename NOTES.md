# Notes

## Open questions
- **How large is "one permitted burst"?** The spec doesn't say. It's a setting, and ten full messages by default.
- **When is a sample "taken while the sender had nothing to send"?** It could mean when the data left, or when the acknowledgment came. Both count here, so a sender that runs dry in every round trip never sees its estimate fall. Nor does one whose batches each leave within a round trip: after a drop from 100 to 1 Mbit/s, batches of 375 kB go on queueing for 1.5 s.
- **What does a loss do?** The spec doesn't say. A lost message stops counting as in flight, and the pace follows only what is delivered. Speeding up makes up for a fifth at most, so of 100 Mbit/s, 83% is used with 15% lost at random, and 3% with 25%. The pace has no useful floor, and took over a minute to recover from ten minutes of 95% loss. A floor of one message in each round trip would shorten that.
- **When acknowledgments come unevenly, does a full path or a short queue matter more?** The spec asks for both. The queue wins here. With acknowledgments up to 20 ms late on a 40 ms path, that cuts the mean queue from 37 ms to 7 ms at 10 Mbit/s, but uses 90% of a 100 Mbit/s path instead of 95%.
- **Does the queue have to stay short on a shared path?** The spec speaks of one sender, and it doesn't stay short here. At 10 Mbit/s and 40 ms, the mean queue is about 35 ms with two pacers, 75 ms with four and 155 ms with ten. Ten that join 1.3 s apart each take the queue for the path, and in an endless buffer drive it to 6 s for half a minute. With a buffer of 40 ms they lose 18% of their messages, and one pacer takes about 80% from a sender that halves its window at a loss. The alternative is to slow down at losses, as later versions of BBR do.
- **Should a long path go quiet less often?** It's every ten seconds on any path, and costs about two round trips each time. Spacing the spells by rounds would fill a long path better, but leave a queue standing for longer.
- **Does it have to work with a clock that's coarser than the round trip?** Here it keeps sending, but may not fill the path. With ticks of 1 ms and each message acknowledged in 20 us, it settles at one message a tick, where 50 would fit. Samples that span whole ticks would mend that, and rule 2 would need proving again.

## Rules that must always hold
1. Having nothing to send never lowers my rate estimate.
2. However the acknowledgments bunch up, my rate estimate is never faster than I sent the data.
3. My departure times never go backward.
4. However long I was idle, I get at most one burst before I'm paced again.
5. The model shows the highest recent delivery rate and the lowest recent round trip, and forgets old ones.
6. If I always have data, I fill the path and its queue stays short.
7. A mistaken or repeated report changes nothing, and I'm never told to wait for an acknowledgment when nothing is in flight.

## Other rules
- A message that's sent ahead of its departure time is accepted, and those after it wait longer. So is one that's sent while the window is full.
- A send may be reported after an acknowledgment that came later than it left. Its send rate is then measured up to that acknowledgment.
- A change of pace takes effect at the next send, so a departure time that has been given out stays good until then.
- A departure time is given while less than the window is in flight, so the flight can pass the window by part of a message.
- The window is ten messages until the first acknowledgment. After that it's twice what the path holds, twice the largest recent bunch of acknowledgments (up to 200 ms of them), and one burst. Outside a quiet spell it's at least four messages, or ten until the start is over. Those are full messages, but a quiet spell allows two of any size, so its window is twice the mean size of those in flight.
- Until the start is over, the pace goes by at least ten messages in each round trip. Only rounds in which the sender was busy, and that took time on its clock, count toward ending it.
- While draining or cruising with more in flight than the path and the largest recent bunch hold, the pace leaves out the bunch's share of those two, up to an eighth of the rate.
- A send into a path that's been empty for a round trip counts as following a lull. A loss has no time, so that goes by the last acknowledgment or departure time, and a flight that timed out looks like a lull too.
- A round also ends once it has lasted both four of the lowest round trips and 200 ms.
- Messages that are sent in a quiet spell get no burst, and their samples never lower the rate.
- A new lowest round trip, or one that was timed with nothing else in flight, puts the next quiet spell off by ten seconds.
- A quiet spell begins the six rounds of cruising again. But if there's been no whole round of speeding up since the last spell, the rounds so far still count, and the spell waits for a speeding up that's under way.
- An acknowledgment of a message that was reported lost is ignored.
- Rates are whole bytes a second, up to 10^15. A message has up to 2^32 - 1 bytes, and a burst up to 2^24 messages.
