// Drains the chip's queue in bursts, and turns its records into timestamped readings and gaps.
//
// A loss is found by comparing each record's tick with the schedule, and not from a flag. So it's
// counted exactly, whether the queue overflowed or a transfer went wrong.

import ../board { Board, Micros }
import ./chip { Counts, Header, Kind, Level, Rates, Tick, max_burst_bytes, max_burst_records }
import ./timebase { Timebase }
import ./watch { Watch }

pub type ReadError = no_answer | wrong_chip(u8) | damaged

pub ReadError is Shown {
  fn text(self) -> Text {
    match self {
      :no_answer => "the sensor didn't answer"
      :wrong_chip(identity) => "the sensor isn't an MS6: its identity is 0x{Int(identity).hex(2)}"
      :damaged => "the sensor's data was damaged"
    }
  }
}

pub data Reading {
  kind: Kind,
  time: Int,
  counts: Counts,
  is_backlog: Bool = false,  // It may have been taken before the latest call of `mark_backlog`.
}

// How many samples of each kind are missing.
pub data Lost { accelerations: Int, rotations: Int }

// A chip that loses power stops counting, so there's no count after a restart.
pub type Cause = overflow(Lost) | bus_error(Lost) | restart

// The samples from after `since`, up to `time`, are missing.
pub data Gap { since: Int, time: Int, cause: Cause }

pub type Entry = reading(Reading) | gap(Gap)

pub fn Entry.time(self) -> Int {
  match self {
    :reading(reading) => reading.time
    :gap(gap) => gap.time
  }
}

type Slot = Int where 0 <= it <= max_burst_records

pub type Reader {
  rates: Rates,
  timebase: Timebase,
  pub readonly watch: Watch,
  reported: Tick = 0,     // Every sample up to this tick has been returned, or covered by a gap.
  unread: Level? = none,  // The records that this pass has yet to fetch. It's none between passes.
  burst: [u8; max_burst_bytes] = [0; max_burst_bytes],
  records: ProofOnly<Slot> = proof_only(0),  // How many the burst had room for.
  slot: Slot = 0,                            // The burst's next record.
  end: Slot = 0,
  has_overflowed: Bool = false,  // Whether the queue overflowed just before this burst.
  needs_restart: Bool = false,
  // The chip may have been stopped until this timestamp. If the write that restarted it was slow,
  // that's later than the restart's gap, and even than some of the samples.
  pub readonly stopped_until: Int = 0,
  // The backlog's last tick. It's none from `mark_backlog` until a burst says what the tick is.
  pub readonly backlog_end: Tick? = 0,
}
  claim if @slot < @end { @has_good_burst() and not @watch.has_gone_back }
  claim @watch.has_gone_back or @timebase.has_begun_by(@watch.reading)

// Whether the burst passed its checksum, came from a chip that's running at our rates, and says
// what the other fields do.
spec fn Reader.has_good_burst(self) -> Bool {
  burst = @burst[..12 + 8 * @records]
  chip.is_intact(burst)
    and burst[5] == @rates.control()
    and @timebase.tick == chip.tick_of(burst)
    and @end == min(@records, chip.level_of(burst))
    and @has_overflowed == chip.tells_of_overflow(burst)
}

// Checks that the chip is the right one, and starts it sampling.
pub fn Reader.start<B: Board>(edit board: B, rates: Rates) -> Reader fails ReadError {
  var identity = [u8(0)]
  if not board.read(chip.identity_register, edit identity) { fail :no_answer }
  if identity[0] != chip.identity { fail :wrong_chip(identity[0]) }

  var watch = Watch()
  (before, after) = start_sampling(edit board, edit watch, rates)
  Reader { rates, timebase: Timebase(before, after), watch }
}

// Begins tick 0, and returns the times that it lies between.
fn start_sampling<B: Board>(edit board: B, edit watch: Watch, rates: Rates) -> (Micros, Micros)
    fails ReadError {
  before = watch.read(edit board)
  if not board.write(chip.control_register, rates.control()) { fail :no_answer }
  watch.begin(edit board, before)
}

pub fn Reader.latest_time(self) -> Int { @timebase.last_timestamp }
pub fn Reader.clock_offset(self) -> Int { @timebase.offset.micros }

// Has the samples that the chip has taken so far come out as backlog. That doesn't use the bus, so
// it also covers those that are taken before the next burst.
pub fn Reader.mark_backlog(edit self) { @backlog_end = none }

// Whether an entry is the whole truth about the ticks after `earlier`, up to the last one reported.
spec fn Reader.accounts_for(self, entry: Entry, earlier: Int) -> Bool {
  match entry {
    :reading(reading) => earlier < @reported
      and @was_received(reading)
      and reading.is_backlog == not (@backlog_end is some(end) and end < @reported)
      and chip.is_sampled(@rates, reading.kind, @reported)
      and every kind: Kind {
        chip.samples_between(@rates, kind, earlier, @reported - 1) == 0
      }
    :gap(gap) => match gap.cause {
      :overflow(lost) | :bus_error(lost) => lost.accelerations + lost.rotations > 0
        and lost.accelerations == chip.samples_between(@rates, :acceleration, earlier, @reported)
        and lost.rotations == chip.samples_between(@rates, :rotation, earlier, @reported)
        and @has_good_burst()
        and (gap.cause is :overflow(_)) == (@slot == 0 and chip.tells_of_overflow(@burst))
      :restart => @reported == 0
    }
  }
}

// Whether a reading is the record that was last taken from the burst.
spec fn Reader.was_received(self, reading: Reading) -> Bool {
  record = chip.Record { kind: reading.kind, tick: @reported, counts: reading.counts }
  0 < @slot <= @end and @has_good_burst() and chip.holds(@burst, @slot - 1, @timebase.tick, record)
}

// The most entries that can come before this pass ends. Each record may have a gap before it, and a
// restart is one more.
pub spec fn Reader.entries_left(self) -> Int {
  claim 0 <= result <= 1088

  records = (@unread else 513) + max(@end - @slot, 0)
  is_past_gap = @slot < @end
    and chip.parse_record(@burst, @slot, @timebase.tick) is some(record)
    and record.tick == @reported + 1
  2 * records + Int(not is_past_gap) + Int(@needs_restart)
}

// Whether the burst's next record is one that a working chip could have sent.
spec fn Reader.has_sound_record(self) -> Bool {
  @slot < @end
    and chip.parse_record(@burst, @slot, @timebase.tick) is some(record)
    and record.tick > @reported
    and chip.is_sampled(@rates, record.kind, record.tick)
}

spec fn Reader.has_backlog_within(self, limit: Tick?) -> Bool {
  if limit is some(tick) { @backlog_end is some(end) and end <= tick }
}

// Returns the next entry, or none at the end of a pass. A pass fetches as many records as were
// queued when it began, so it ends even if the chip is faster than the caller.
pub fn Reader.next<B: Board>(edit self, edit board: B) -> Entry? fails ReadError {
  claim if succeeds and result is some(entry) {
    (old self).latest_time() < entry.time() == @latest_time()
  } else {
    @latest_time() == (old self).latest_time()
  }

  // Every sample that the chip took is returned once, or else counted in one gap.
  claim if succeeds and result is some(entry) {
    @accounts_for(entry, old @reported)
  } else {
    @reported == old @reported
  }

  claim if succeeds and result is some(:gap(gap)) { gap.since == (old self).latest_time() }

  // After a restart, the chip counts as stopped until the clock's reading from after the write.
  claim if succeeds and result is some(:gap(Gap { cause: :restart, .. })) {
    @stopped_until == @watch.reading + @clock_offset()
  } else {
    @stopped_until <= old @stopped_until
  }

  // Once the backlog has an end, nothing joins it.
  claim @has_backlog_within(old @backlog_end)

  // No timestamp is in the future, unless it has to be to come after the one before.
  claim @latest_time() <= max(@watch.reading + @clock_offset(), (old self).latest_time() + 1)

  // A good record that has been fetched is never refused or held back, and every pass ends.
  claim if (old self).has_sound_record() { succeeds and result is not none }
  claim if succeeds and result is not none { @entries_left() < (old self).entries_left() }

  while @slot >= @end {
    invariant @reported == old @reported                  // Fetching reports no sample,
    invariant @latest_time() == (old self).latest_time()  // and gives out no timestamp.
    invariant @stopped_until <= old @stopped_until
    invariant @entries_left() <= (old self).entries_left()
    invariant if (old self).has_sound_record() { @has_sound_record() }
    decreases @unread else chip.queue_capacity + 1

    if @needs_restart { return :gap(@restart(edit board)) }

    // Taking `unread` ends the pass, unless the transfer succeeds.
    match @unread.take() {
      none => @unread = @fetch(edit board, 0)
      some(0) => return none
      some(unread) => {
        records = min(unread, max_burst_records)
        _ = @fetch(edit board, records)
        @unread = unread - records
      }
    }
  }

  @next_in_burst()
}

// Reads a burst, and returns how many records were queued.
fn Reader.fetch<B: Board>(edit self, edit board: B, records: Slot) -> Level fails ReadError {
  require @slot >= @end

  size = chip.burst_size(records)
  before = @watch.read(edit board)
  if not board.read(chip.queue_register, edit @burst[..size]) { fail :no_answer }
  var after = @watch.read(edit board)

  header = chip.parse_header(@burst[..size]) else fail :damaged
  if header.control != @rates.control() or header.tick < @timebase.tick {
    @needs_restart = true
    return 0
  }

  ticks = header.tick - @timebase.tick
  if @watch.may_be_low(ticks) { after = @watch.read(edit board) }
  verdict = @watch.judge(ticks, before, was_lagging: @timebase.is_lagging())
  @timebase.observe(header.tick, before, after, verdict)

  @stopped_until =
    min(@stopped_until, @watch.latest_start_micros(header.tick) + @timebase.offset.micros)
  @records = proof_only(records)
  @slot = 0
  @end = min(records, header.level)
  @has_overflowed = header.has_overflowed
  if @backlog_end is none { @backlog_end = header.tick }
  header.level
}

fn Reader.restart<B: Board>(edit self, edit board: B) -> Gap fails ReadError {
  require @slot >= @end

  // A write that fails may still have reached the chip, so needs_restart stays set until one
  // succeeds.
  (before, after) = start_sampling(edit board, edit @watch, @rates)
  @needs_restart = false
  @unread = 0  // The pass ends here, since what was queued when it began is gone.
  @reported = 0
  @backlog_end = 0

  since = @timebase.last_timestamp
  time = @timebase.restart(before, after)
  @stopped_until = @watch.reading + @timebase.offset.micros
  Gap { since, time, cause: :restart }
}

// Returns the burst's next record, or first the gap before it.
fn Reader.next_in_burst(edit self) -> Entry fails ReadError {
  require @slot < @end
  claim succeeds == (old self).has_sound_record()
  claim if succeeds { @entries_left() < (old self).entries_left() }

  record = @sound_record() else {
    @slot += 1
    fail :damaged
  }

  lost = @due_before(record.tick)
  if lost.accelerations > 0 or lost.rotations > 0 {
    since = @timebase.last_timestamp
    @reported = record.tick - 1

    // An overflow pushes out the oldest records, so it can't explain a gap inside a burst.
    cause: Cause = if @has_overflowed and @slot == 0 { :overflow(lost) } else { :bus_error(lost) }
    return :gap(Gap { since, time: @timebase.stamp(@reported), cause })
  }

  @slot += 1
  @reported = record.tick
  :reading(Reading {
    kind: record.kind,
    time: @timebase.stamp(record.tick),
    counts: record.counts,
    is_backlog: record.tick <= (@backlog_end else record.tick),
  })
}

// Returns the burst's next record, unless a working chip couldn't have sent it.
fn Reader.sound_record(self) -> chip.Record? {
  require @slot < @end

  record = try chip.parse_record(@burst, @slot, @timebase.tick)
  if record.tick > @reported and @rates.is_due(record.kind, record.tick) { record } else { none }
}

// Counts the samples that were due after the last one reported, and before this tick.
fn Reader.due_before(self, tick: Tick) -> Lost {
  require tick > @reported
  claim result.accelerations == chip.samples_between(@rates, :acceleration, @reported, tick - 1)
  claim result.rotations == chip.samples_between(@rates, :rotation, @reported, tick - 1)

  proof chip.counts_samples(@rates, :acceleration, @reported, tick - 1)
  proof chip.counts_samples(@rates, :rotation, @reported, tick - 1)  // Both kinds count alike.
  Lost {
    accelerations: @rates.taken_by(:acceleration, tick - 1)
      - @rates.taken_by(:acceleration, @reported),
    rotations: @rates.taken_by(:rotation, tick - 1) - @rates.taken_by(:rotation, @reported),
  }
}
