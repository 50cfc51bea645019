// The consumer's side of a ring. A read takes these steps:
//
// 1. It *looks*, by calling an operation in provider/reads.stet. That takes a batch, or says to
//    wait and look again.
// 2. Under the lock, `RingState.take_batch` has the ledger say where the records lie, and
//    `Tape.take_batch` make the batch. That copies a few records, and lends the pages of more.
// 3. With no lock held, `Ring.unpack` copies the records out of any pages that were lent.
// 4. `Stripe.recycle` takes those pages back.

part of commitring

// A spin could overrun a timeout that's much shorter than this.
const min_timeout_to_linger = 1ms

// Removes and returns the committed records that come before the oldest open reservation, in the
// order that they were reserved. Their space is free again at once.
//
// It stops at `max_records`, or before the record that would take the batch past `max_bytes`.
// Careful: if the oldest record is itself larger than `max_bytes`, it's returned whole and alone.
pub fn Ring.try_read(
  self,
  max_records: BatchSize = default_batch_size,
  max_bytes: ByteLimit? = none,
) -> List<List<u8>> uses Rings {
  claim Rings.take_batch.calls.size == 1
  claim any Rings.take_batch(address, _, limit, byte_limit) returned batch {
    address == @address
      and limit == max_records
      and byte_limit == max_bytes
      and batch.is_read_as(result)
  }

  @unpack(require_provider(() => Rings.take_batch(@address, @key, max_records, max_bytes)))
}

// Like `try_read`, but waits for at least one record. Returns no records if the timeout passes.
// A task that's canceled takes none, and fails. Otherwise it fails with `:closed` once the ring is
// finished. While records are pouring in, it lets a small batch grow first, for up to 0.2 ms or so,
// unless the batch has reached `max_bytes`.
pub fn Ring.read(
  self,
  max_records: BatchSize = default_batch_size,
  timeout: Duration = forever,
  max_bytes: ByteLimit? = none,
) -> List<List<u8>> fails Refusal uses Rings, tasks {
  // No batch that's taken is lost, or changed on its way to the caller.
  claim has_only_taken(if succeeds { result } else { [] })

  // The consumer is only told to stop by a ring that's finished.
  claim if fails :closed {
    any Rings.take_or_sleep(address, _, _, _) returned look {
      address == @address and look is :finished
    }
  }

  // No record is made up.
  claim if succeeds and result.size > 0 { @has_taken(result, max_records, max_bytes) }

  // A canceled task's result is often dropped, so it mustn't take records.
  give_way()
  var records = List<List<u8>>()
  if timeout >= min_timeout_to_linger {
    look = require_provider(() => Rings.take_or_linger(@address, @key, max_records, max_bytes))
    match take look {
      :taken(batch) => records = @unpack(batch)
      :linger(beats) => pacing.spin(beats)
    }
  }

  if not records.is_empty() { return records }
  var is_finished = false
  wait_on(@key, timeout, () => {
    // A wait that ends just before a cancel doesn't report it, so this asks after each one.
    if tasks.is_canceled() { return none }
    look = require_provider(() => Rings.take_or_sleep(@address, @key, max_records, max_bytes))
    match take look {
      :taken(batch) => records = @unpack(batch)
      :finished => is_finished = true
      :sleep(times) => return times
    }

    none
  })

  if records.is_empty() and tasks.is_canceled() { fail :canceled }
  if records.is_empty() and is_finished { fail :closed }
  records
}

// Copies a batch's records out of any pages that it was lent, and then gives the pages back.
fn Ring.unpack(self, take batch: Batch) -> List<List<u8>> {
  claim batch.is_read_as(result)

  var loan = match take batch {
    :copied(records) => return records
    :lent(lent) => lent
    :frozen(frozen) => frozen.into_owned()
  }

  records = loan.tape.take_records(loan.spans)
  Rings.recycle(@address, @key, take loan.tape)
  records
}

// Each batch that a read's looks have taken is empty, or has just these records.
spec fn has_only_taken(records: [[u8]]) -> Bool {
  (every Rings.take_or_linger returned look {
    if look is :taken(batch) { is_empty_or(batch, records) }
  })
    and every Rings.take_or_sleep returned look {
      if look is :taken(batch) { is_empty_or(batch, records) }
    }
}

spec fn is_empty_or(batch: Batch, records: [[u8]]) -> Bool {
  batch.is_read_as([]) or batch.is_read_as(records)
}

// One of a read's looks has taken these records from this ring, under these limits.
spec fn Ring.has_taken(
  self,
  records: [[u8]],
  max_records: BatchSize,
  max_bytes: ByteLimit?,
) -> Bool {
  asked = (@address, max_records, max_bytes)
  (any Rings.take_or_linger(address, _, limit, byte_limit) returned :taken(batch) {
    (address, limit, byte_limit) == asked and batch.is_read_as(records)
  })
    or any Rings.take_or_sleep(address, _, limit, byte_limit) returned :taken(batch) {
      (address, limit, byte_limit) == asked and batch.is_read_as(records)
    }
}
