// Bringing a ring to an end, without losing its last records.

part of commitring

// A ring that has been closed is closing until it has no open reservation, nobody in line and no
// unread record. Then it's finished, for good.
pub type Status = open | closing | finished

// Refuses each new request for space with `:closed`, and lets what's under way carry on. Once the
// ring is finished, `read` fails with `:closed` too. This never waits, and may be repeated.
pub fn Ring.close(self) uses Rings { Rings.close(@address, @key) }

pub fn Ring.status(self) -> Status uses Rings { Rings.status(@address, @key) }
