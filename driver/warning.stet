// Decides whether the heading can be trusted, and if not, why.

import ../motion { Event }
import ./calibrator { Calibrator }
import ./orientation { Orientation, Tip }
import ./reader { Reader }
import ./timeline { Timeline }

// This is more than the events in the 0.5 s that a sighting can reach back. If squeezed timestamps
// ever crowd out a mishap, a sighting just names a later one.
const max_mishaps = 1024

pub type Warning = never_set | no_bias | gap | clipped | tipped | not_answering | doubted_bias

pub Warning is Shown {
  fn text(self) -> Text {
    match self {
      :never_set => "The heading was never set."
      :no_bias =>
        "The heading was set with no bias measured. Keep the robot still, and set it again."
      :gap => "There was a gap in the samples. Set the heading again."
      :clipped => "The robot turned so fast that a sample was clipped. Set the heading again."
      :tipped => "The robot tipped past 80°. Level it, and set the heading again."
      :not_answering => "The sensor is not answering, so the angles may be out of date."
      :doubted_bias =>
        "The heading has a doubted bias, so it may drift. Keep the robot still, outside a run."
    }
  }
}

// A warning that lasts until the heading is set again.
pub type Mishap = Warning where it is not :not_answering | :doubted_bias

// How the rest of the driver stands, as of the latest event that the orientation has taken in.
pub data Conditions {
  has_bias: Bool,  // Whether a rest has set it.
  is_bias_doubted: Bool = false,
  is_tipped: Bool = false,
  may_be_stopped: Bool = false,  // The chip's restart may not have happened yet.
}

pub fn Conditions.new(
  reader: Reader,
  calibrator: Calibrator,
  orientation: Orientation,
) -> Conditions {
  Conditions {
    has_bias: calibrator.bias_time is not none,
    is_bias_doubted: calibrator.is_in_doubt(),
    is_tipped: orientation.tilt.is_tipped(),
    may_be_stopped: orientation.time < reader.stopped_until,
  }
}

// What a heading meets at once, if it's set in these conditions.
fn Conditions.mishap(self) -> Mishap? {
  if not @has_bias { return :no_bias }
  if @is_tipped { return :tipped }
  if @may_be_stopped { :gap } else { none }
}

pub type Warnings {
  pub readonly mishap: Mishap? = :never_set,  // The first since the heading was set.
  // What would have gone wrong for a heading that was set before each event, whatever was set. Of
  // several in a row that are alike, only the last is kept.
  history: Timeline<Mishap, max_mishaps> = Timeline(),
  pub readonly has_failed: Bool = false,  // Whether a read has failed since the latest event.
}

// A heading from before this time has met a mishap.
pub spec fn Warnings.troubled_until(self) -> Int { @history.latest()?.time else 0 }

pub fn Warnings.new() -> Warnings { Warnings {} }

// The one to show, if several apply.
pub fn Warnings.current(self, now: Conditions) -> Warning? {
  if @mishap is some(mishap) { return mishap }
  if @has_failed { return :not_answering }
  if now.is_bias_doubted { :doubted_bias } else { none }
}

// Starts again, for a heading that was set at the latest event.
pub fn Warnings.start_over(edit self, now: Conditions) { @mishap = now.mishap() }

// The same, for one that was set as of this time.
pub fn Warnings.count_from(edit self, time: Int, now: Conditions) {
  @start_over(now)
  if now.has_bias and @history.first_after(time) is some(first) { @mishap = first.item }
}

pub fn Warnings.note_failure(edit self) { @has_failed = true }

// Takes in an event, with the conditions from just before it and any tip that it showed. It's
// inline since most events leave it next to nothing to do.
pub inline fn Warnings.add(edit self, event: Event, before: Conditions, tip: Tip? = none) {
  require event.time() >= 0
  claim not @has_failed

  // The first mishap stays. Failing that, this event's is the one.
  spec is_clipped = event is :rotation(sample) and sample.is_clipped

  claim if old @mishap is not none {
    @mishap == old @mishap
  } else if event is :gap(_) {
    @mishap == :gap
  } else if is_clipped {
    @mishap == :clipped
  } else {
    @mishap is none | some(:tipped)
  }

  claim if tip == :since_set { @mishap is not none }

  // It's remembered too, whichever came first.
  spec was_unfit = not before.has_bias or before.is_tipped or before.may_be_stopped

  claim if event is :gap(_) or is_clipped or was_unfit or tip is not none {
    @troubled_until() >= event.time()
  }

  claim @troubled_until() == (old self).troubled_until()
    or @troubled_until() == event.time() >= (old self).troubled_until()

  // Only the first that's remembered for an event counts, so these go in order of precedence.
  time = event.time()
  if before.mishap() is some(mishap) { @remember(time, mishap) }
  match event {
    :gap(_) => @warn(time, :gap)
    :rotation(sample) => if sample.is_clipped { @warn(time, :clipped) }
    :acceleration(_) => {}
  }

  match tip {
    some(:since_set) => @warn(time, :tipped)
    some(:before_set) => @remember(time, :tipped)
    none => {}
  }

  @has_failed = false
}

fn Warnings.warn(edit self, time: Int, mishap: Mishap) {
  if @mishap is none { @mishap = mishap }
  @remember(time, mishap)
}

// Keeps an event's first mishap, for a sighting from before it.
fn Warnings.remember(edit self, time: Int, mishap: Mishap) {
  match @history.latest() {
    some(latest) if latest.time >= time => {}
    some(latest) if latest.item == mishap => @history.replace_latest(time, mishap)
    else => @history.add(time, mishap)
  }
}
