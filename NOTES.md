# Notes

## Open questions
- **How large is "one permitted burst"?** The spec doesn't say. It's a setting, and ten full messages by default.
- **When is a sample "taken while the sender had nothing to send"?** It could mean when the data left, or when the acknowledgment came. Both count here, so a sender that runs dry in every round trip never sees its estimate fall.
- **What does a loss do?** The spec doesn't say. A lost message stops counting as in flight, and the pace follows only what is delivered.
- **When acknowledgments come unevenly, does a full path or a short queue matter more?** The spec asks for both. The queue wins here. With acknowledgments up to 20 ms late on a 40 ms path, that cuts the mean queue from 37 ms to 7 ms at 10 Mbit/s, but uses 90% of a 100 Mbit/s path instead of 95%.

## Rules that must always hold
1. Having nothing to send never lowers my rate estimate.
2. However the acknowledgments bunch up, my rate estimate is never faster than I sent the data.
3. My departure times never go backward.
4. However long I was idle, I get at most one burst before I'm paced again.
5. The model shows the highest recent delivery rate and the lowest recent round trip, and forgets old ones.
6. If I always have data, I fill the path and its queue stays short.
7. A mistaken or repeated report changes nothing, and I'm never told to wait for an acknowledgment when nothing is in flight.

## Other rules
- A message that's sent ahead of its departure time is accepted, and those after it wait longer. So is one that's sent while the window is full.
- A send may be reported after an acknowledgment that came later than it left. Its send rate is then measured up to that acknowledgment.
- A change of pace takes effect at the next send, so a departure time that has been given out stays good until then.
- A departure time is given while less than the window is in flight, so the flight can pass the window by part of a message.
- The window is ten messages until the first acknowledgment. After that it's twice what the path holds, twice the largest recent bunch of acknowledgments (up to 200 ms of them), and one burst. Outside a quiet spell it's at least four messages, or ten until the start is over. Those are full messages, but a quiet spell allows two of any size, so its window is twice the mean size of those in flight.
- Until the start is over, the pace goes by at least ten messages in each round trip. Only rounds in which the sender was busy, and that took time on its clock, count toward ending it.
- While draining or cruising with more in flight than the path and the largest recent bunch hold, the pace leaves out the bunch's share of those two, up to an eighth of the rate.
- A round also ends once it has lasted both four of the lowest round trips and 200 ms.
- Messages that are sent in a quiet spell get no burst, and their samples never lower the rate.
- A new lowest round trip, or one that was timed with nothing else in flight, puts the next quiet spell off by ten seconds.
- A quiet spell begins the six rounds of cruising again. But if there's been no whole round of speeding up since the last spell, the rounds so far still count, and the spell waits for a speeding up that's under way.
- An acknowledgment of a message that was reported lost is ignored.
- Rates are whole bytes a second, up to 10^15. A message has up to 2^32 - 1 bytes, and a burst up to 2^24 messages.
