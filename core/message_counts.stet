// The limits that are counted in messages. Three of them are four, each for a reason of its own.

// The window until the first acknowledgment, and the least that the start goes by.
pub const initial_window_messages = 10

// Just enough to keep acknowledgments coming from a receiver that answers every other message.
pub const quiet_window_messages = 2

// The least for the ceiling, and for the window outside a quiet spell. It's enough to keep
// acknowledgments coming, so that neither stalls the sender.
pub const min_flight_messages = 4

// A toll of this many is a heavy loss.
pub const heavy_loss_messages = 4

// Congestion only ends the start once the path is known to hold this many. If the start ended with
// hardly any estimate, it would take tens of rounds to find the rate.
pub const known_path_messages = 4
