// Bringing a ring to an end, without losing its last records.

part of commitring

// A ring that has been closed is closing until it has no open reservation, nobody in line and no
// unread record. Then it's finished, for good.
pub type Status = open | closing | finished

pub type CutOff = ledger.CutOff
pub type Fate = ledger.Fate

// Refuses each new request for space with `:closed`, and lets what's under way carry on. Once the
// ring is finished, `read` fails with `:closed` too. This never waits, and may be repeated.
//
// A grace period sets a deadline, unless there's an earlier one. Then everyone in line is turned
// away and every open reservation expires, but committed records stay. Zero or less means now.
pub fn Ring.close(self, grace: Duration? = none) uses Rings { Rings.close(@address, @key, grace) }

pub fn Ring.status(self) -> Status uses Rings { Rings.status(@address, @key) }

// Lists the reservations that the deadline expired and the requests that it turned away, in the
// order that they were asked for. It's empty before the deadline, and never changes after it.
pub fn Ring.cut_off(self) -> List<CutOff> uses Rings { Rings.cut_off(@address, @key) }
