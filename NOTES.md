# Notes

## Open questions
- **How large is "one permitted burst"?** The spec doesn't say. It's a setting, and ten full messages by default.
- **When is a sample "taken while the sender had nothing to send"?** It could mean when the data left, or when the acknowledgment came. Both count here, so a sender that runs dry in every round trip never sees its estimate fall.
- **What does a loss do?** The spec doesn't say. A lost message stops counting as in flight, and the pace follows only what is delivered.

## Rules that must always hold
1. Having nothing to send never lowers my rate estimate.
2. However the acknowledgments bunch up, my rate estimate is never faster than I sent the data.
3. My departure times never go backward.
4. However long I was idle, I get at most one burst before I'm paced again.
5. The model shows the highest recent delivery rate and the lowest recent round trip, and forgets old ones.
6. If I always have data, I fill the path and its queue stays short.
7. A mistaken or repeated report changes nothing, and I'm never told to wait for an acknowledgment when nothing is in flight.
