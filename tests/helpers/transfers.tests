// Sets up the simulated transfers that the tests begin from.

import pacer { Settings }
import random
import /demo/bottleneck { Link }
import /demo/simulation { Transfer }

// 10 Mbit/s. With a message's 1.2 ms in the bottleneck, its round trip is 41.2 ms.
pub const broadband = Link { rate: 1_250_000, delay: 40ms }

pub const marking = Link { ..broadband, mark_queue: 5ms }

// The paths hold from about two messages to a hundred. Acknowledgments are bunched, or else late by
// a random time.
pub fn uneven_link(edit rng: random.Rng, message_size: Int = 1500) -> Link {
  link = Link { rate: message_size * rng.between(200, 1000), delay: rng.between(5, 100) * 1ms }
  if rng.chance(0.8) {
    return Link { ..link, ack_interval: rng.between(5, 100) * 1ms }
  }

  Link { ..link, ack_jitter: rng.between(1, 20) * 1ms }
}

// A transfer that has been busy for `lead_in`.
pub fn under_way(
  link: Link,
  settings: Settings = Settings {},
  lead_in: Duration = 3s,
  seed: Int = 0,
  message_sizes: [Int] = [1500],
) -> Transfer {
  var transfer = Transfer(link, settings, seed)
  transfer.message_sizes = message_sizes
  if lead_in > 0s { _ = transfer.run(lead_in) }
  transfer
}

// A transfer that has run on `link` for `lead_in`, and then on `spell` for `length`. It's now back
// on `link`.
pub fn after_spell(
  link: Link,
  spell: Link,
  length: Duration,
  lead_in: Duration = 5s,
  seed: Int = 0,
  message_sizes: [Int] = [1500],
) -> Transfer {
  var transfer = under_way(link, Settings {}, lead_in, seed, message_sizes)
  transfer.link = spell
  _ = transfer.run(length)
  transfer.link = link
  transfer
}
