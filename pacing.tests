// Counts the spins in some reads of an almost empty ring, which gets `gain` requests in each spin.
fn Linger.count_spins(edit self, reads: Size, gain: Size, is_ring_full: Bool = false) -> Int {
  var spins = 0
  for _ in 0..reads {
    if @begin(1, 1024, spins * gain) is not none { spins += 1 }
    @end(spins * gain, is_ring_full)
  }

  spins
}

fn eager_linger(capacity: Size) -> Linger {
  Linger { ..Linger.new(capacity), retry: Retry { delay: 0 } }
}

test "a consumer lingers while the writers are flat out, and soon stops when they slow down" {
  var linger = Linger.new(1 << 20)
  expect linger.count_spins(256, gain: 500) == 0
  expect linger.count_spins(1000, gain: 500) == 1000
  expect linger.count_spins(1000, gain: 100) == 4
}

test "a consumer soon stops lingering if that fills the ring" {
  var linger = eager_linger(1 << 20)
  expect linger.count_spins(1000, gain: 500, is_ring_full: true) == 4
}

test "a consumer lingers for what its batch lacks, unless that's little" {
  var linger = eager_linger(1 << 30)
  expect linger.begin(24, 1024, 0) == 1000 and linger.begin(4, 64, 0) == 60
  expect linger.begin(0, 1_000_000, 0) == 1024
  expect linger.begin(800, 1024, 0) is none and linger.begin(0, 8, 0) is none
}

test "a consumer lingers less over a smaller ring" {
  var small = eager_linger(64 << 10), tiny = eager_linger(4096)
  expect small.begin(0, 1024, 0) == 64 and tiny.begin(0, 1024, 0) is none
}

// Counts the spins in some commits, of which one in `period` is overlapped. The spins see these
// `gains` in turn.
fn Turns.count_spins(edit self, commits: Size, period: Size, gains: [Size]) -> Int {
  var spins = 0, requests = @last_return
  for commit in 0..commits {
    requests += 1
    if not @should_step_aside(commit % period == 0, requests) { continue }
    left_at = requests
    requests += gains[spins % gains.size]
    @come_back(left_at, requests)
    spins += 1
  }

  spins
}

test "writers take turns while that's faster, and soon stop when it isn't" {
  var turns = Turns.new()
  expect turns.count_spins(2 * 256, period: 1, gains: [800]) == 0
  expect turns.count_spins(1001, period: 1, gains: [800]) == 1000
  expect turns.count_spins(100, period: 1, gains: [800, 800, 800, 0]) == 80
  expect turns.count_spins(10_000, period: 1, gains: [300]) == 27
}

test "a quick writer soon stops making way for slow ones" {
  var turns = Turns.new()
  expect turns.count_spins(10_000, period: 1, gains: [800, 3]) == 24
}

test "writers that seldom overlap never step aside" {
  var turns = Turns.new()
  expect turns.count_spins(100_000, period: 5, gains: [800]) == 0
}

test "a writer that waited for others to spin is only judged by its own spin" {
  var turns = Turns.new()
  turns.come_back(0, 800)
  expect turns.should_step_aside(false, 801) and not turns.should_step_aside(false, 802)
  turns.come_back(0, 900)
  expect not turns.should_step_aside(false, 901)
}

test "large records are all copied if they're rare, and hardly ever if they're the rule" {
  var budget = CopyBudget.new()
  expect not budget.spend(max_copied_size + 1, 0)
  expect [0, 1, 2, 3, 4]
      .map(requests => budget.spend(10_000, requests))
      .count(is_copied => is_copied)
    == 4
  var copies = 0
  for requests in 5..3205 { copies += Int(budget.spend(10_000, requests)) }
  expect copies == 100
  for requests in 4000..8000 by 32 { expect budget.spend(max_copied_size, requests) }
}
