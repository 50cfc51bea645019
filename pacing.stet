// Decides when a thread should keep away from a busy ring's lock for a moment, and how long it
// may hold it.
//
// Moving the lock and the ledger from one core to another costs several times as much as a whole
// record does on one core. So a ring that's flat out is fastest when its threads use it in bursts.
// Nothing here changes what's reserved, committed or read. It only changes when.

// Spins are measured in *beats*. A beat is some 400 cycles, which is about what a writer that has
// the ring to itself needs for one small record.
pub type Beats = Size where it <= max_beats

const max_beats = 1024
const steps_per_beat = 100

// Keeps the core busy without touching memory. A sleep would be too long, and would let other tasks
// run. A loop on the clock would never end in a test, where time stands still.
pub fn spin(beats: Beats) {
  var state = u64(1)
  for _ in 0..beats * steps_per_beat { state = (state *% 0x9e37_79b9_7f4a_7c15).rotate_left(1) }

  // This uses the result, so that the compiler keeps the loop.
  if state == 0 { panic("each step can be undone, so only 0 leads to 0") }
}

// A ring that's hardly used never spins.
const first_delay = 256
const min_delay = 16
const max_delay = 1 << 15

// Spaces out the spins while they don't help. It counts the chances that it lets go by.
type Retry { delay: Size = first_delay, skipped: Size = 0 }

fn Retry.is_due(edit self) -> Bool {
  if @skipped >= @delay { return true }
  @skipped += 1
  false
}

fn Retry.note(edit self, has_helped: Bool) {
  @delay = if has_helped { 0 } else { (4 * @delay).clamp(min_delay, max_delay) }
  @skipped = 0
}

// A shorter wait wouldn't pay for the call that decides on it.
const min_linger = 16

// A batch is only waited for if it leaves most of the ring free, at a few hundred bytes a record.
const room_per_record = 1024

// Has the consumer let a small batch grow for one spin, as long as that keeps paying off.
pub type Linger { max_batch: Beats, retry: Retry = Retry {}, spin: Spin? = none }

// `requests` is how many the ring had had when the spin began.
data Spin { beats: Beats, requests: Int }

pub fn Linger.new(capacity: Size) -> Linger {
  Linger { max_batch: min(capacity / room_per_record, max_beats) }
}

// Returns how long to spin before reading from a ring that has `ready` records.
pub fn Linger.begin(edit self, ready: Size, max_records: Size, requests: Int) -> Beats? {
  wanted = min(max_records, @max_batch)
  missing = wanted - ready
  if missing < max(wanted / 4, min_linger) or not @retry.is_due() { return none }
  @spin = Spin { beats: missing, requests }
  missing
}

// Judges the spin that has just ended, if there was one. Writers that reserve less than once in
// four beats leave the lock free most of the time anyway.
pub fn Linger.end(edit self, requests: Int, is_ring_full: Bool) {
  ended = @spin.take() else return
  @retry.note(4 * (requests - ended.requests) >= ended.beats and not is_ring_full)
}

pub const turn_beats = max_beats

// Writers that are only busy now and then seldom overlap this often, so they rarely step aside.
const overlaps_to_step_aside = 2
const max_requests_between_overlaps = 4

// Turns go on while two spins in three help. Some won't, as when a thread loses its CPU. But if
// only one writer is quick, half won't, since it makes way for each slow one that made way for it.
const first_score = 6
const max_score = 32

// Has writers that compete for a ring take turns, as long as it's faster without one of them. A
// writer only steps aside after its commit, so it gives up no place in line. Each `requests` here
// is how many the ring has had so far.
pub type Turns {
  retry: Retry = Retry {},
  overlaps: Size = 0,
  last_overlap: Int = 0,
  // A writer is back from a spin that helped, so whoever commits next makes way for it.
  is_handover_due: Bool = false,
  last_return: Int = 0,
  score: Int = first_score,
}

pub fn Turns.new() -> Turns { Turns {} }

// Whether a writer that has just committed should spin. `was_overlapped` says that someone else
// reserved while it was writing.
pub inline fn Turns.should_step_aside(edit self, was_overlapped: Bool, requests: Int) -> Bool {
  if @is_handover_due {
    @is_handover_due = false
    return true
  }

  was_overlapped and @note_overlap(requests) and @retry.is_due()
}

// Returns true at the end of a run of overlaps.
fn Turns.note_overlap(edit self, requests: Int) -> Bool {
  if requests - @last_overlap > max_requests_between_overlaps { @overlaps = 0 }
  @last_overlap = requests
  @overlaps = (@overlaps + 1) % overlaps_to_step_aside
  @overlaps == 0
}

// Judges the spin of a writer that stepped aside at `left_at`. Writers spin one at a time, so it
// may have begun later. Competing writers need some three beats for a record, so it has helped
// if the others did as well as that.
pub fn Turns.come_back(edit self, left_at: Int, requests: Int) {
  gain = requests - max(left_at, @last_return)
  has_helped = 3 * gain >= turn_beats
  @last_return = requests
  @is_handover_due = has_helped
  @score = min(@score + if has_helped { 1 } else { -2 }, max_score)
  if @score == max_score { @retry.note(true) }
  if @score <= 0 {
    @retry.note(false)
    @score = first_score
    @is_handover_due = false
  }
}

const max_copied_size = 64 << 10
const requests_per_copy = 32
const max_copies_in_a_row = 4

// Decides which large records are copied like the small ones. A copy lets the writer free its own
// memory, which keeps its heap small, but huge or frequent ones would keep the lock too busy.
pub type CopyBudget {
  // The copies so far will have been paid for when the ring has had this many requests.
  paid_at: Int = 0,
}

pub fn CopyBudget.new() -> CopyBudget { CopyBudget {} }

// Returns true if the record should be copied.
pub fn CopyBudget.spend(edit self, size: Size, requests: Int) -> Bool {
  paid_at = max(@paid_at, requests) + requests_per_copy
  if size > max_copied_size or paid_at > requests + max_copies_in_a_row * requests_per_copy {
    return false
  }

  @paid_at = paid_at
  true
}
