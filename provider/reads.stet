// The port's operations for the consumer: taking a batch, and giving back its pages.

part of commitring

internal fn Stripe.take_batch(
  edit self,
  address: Address,
  key: tasks.Notify,
  max_records: BatchSize,
  max_bytes: ByteLimit?,
) -> Batch fails WrongProvider uses tasks, Clock {
  claim @has_checked_provider(old self, address, key, fails)
  claim if succeeds {
    @has_given(old self, address, result, max_records, max_bytes)
  }

  edit ring = @ring(address, key)
  ring.catch_up()
  ring.take_batch(max_records, max_bytes)
}

internal type FirstLook = taken(Batch) | linger(pacing.Beats)

// Takes nothing if the caller should let the batch grow first.
internal fn Stripe.take_or_linger(
  edit self,
  address: Address,
  key: tasks.Notify,
  max_records: BatchSize,
  max_bytes: ByteLimit?,
) -> FirstLook fails WrongProvider uses tasks, Clock {
  claim @has_checked_provider(old self, address, key, fails)
  claim fails or match result {
    :taken(batch) => @has_given(old self, address, batch, max_records, max_bytes)
    :linger(_) => every slot: Int { @unread(slot) == (old self).unread(slot) }
  }

  edit ring = @ring(address, key)
  ring.catch_up()
  if ring.stage is :open and ring.ledger.line_size() == 0 {
    ready = ring.ledger.ready_count()

    // A batch is only worth waiting for if all that's ready fits it with a byte to spare.
    has_room =
      max_bytes is not some(limit) or ring.ledger.count_within(max_records, limit - 1) == ready
    if has_room and ring.linger.begin(ready, max_records, ring.ledger.next_number) is some(beats) {
      return :linger(beats)
    }
  }

  :taken(ring.take_batch(max_records, max_bytes))
}

internal type Look = taken(Batch) | finished | sleep(Times)

// If the caller should sleep, `key` is woken when a record is ready, the ring is finished or its
// deadline moves.
internal fn Stripe.take_or_sleep(
  edit self,
  address: Address,
  key: tasks.Notify,
  max_records: BatchSize,
  max_bytes: ByteLimit?,
) -> Look fails WrongProvider uses tasks, Clock {
  claim @has_checked_provider(old self, address, key, fails)
  claim fails or match result {
    :taken(batch) => @has_given(old self, address, batch, max_records, max_bytes)
    :finished | :sleep(_) => every slot: Int { @unread(slot) == (old self).unread(slot) }
  }

  // Whatever its limits, a consumer that waits isn't sent away with nothing.
  claim if succeeds and result is :taken(batch) { batch.records().size > 0 }
  claim if succeeds and result is not :taken(_) { (result is :finished) == @is_drained(address) }

  edit ring = @ring(address, key)
  ring.catch_up()
  if ring.ledger.has_ready_record() { return :taken(ring.take_batch(max_records, max_bytes)) }

  if ring.is_finished() { return :finished }
  ring.linger.end(ring.ledger.next_number, ring.ledger.line_size() > 0)
  ring.reader = key
  :sleep(ring.times())
}

// Takes back the pages that were lent with a batch, which ends that read.
internal fn Stripe.recycle(edit self, address: Address, key: tasks.Notify, take lent: Tape) {
  edit ring = @find(address, key) else return
  ring.tape.recycle(lent)
  ring.end_read()
}
