// The terms that the claims in motion.stet and proved.stet are written in.

part of motion

// The first mishap since the heading was set.
internal spec fn Sensor.mishap(self) -> Mishap? { @warnings.mishap }

// Whether a read has failed since the latest event.
spec fn Sensor.has_failed(self) -> Bool { @warnings.has_failed }

// A heading from before this time has met a mishap.
internal spec fn Sensor.troubled_until(self) -> Int { @warnings.troubled_until() }

// The chip may have been stopped until this time.
internal spec fn Sensor.stopped_until(self) -> Int { @reader.stopped_until }

internal fn Sensor.is_tipped(self) -> Bool { @orientation.tilt.is_tipped() }

// Whether an event spoils a heading from before it, given the sensor on each side of it.
spec fn is_mishap(event: Event, earlier: Sensor, later: Sensor) -> Bool {
  event is :gap(_)
    or (event is :rotation(sample) and sample.is_clipped)
    or earlier.bias_time() is none
    or earlier.is_tipped()
    or later.is_tipped()
}

// How many rests have been doubted since one last set the bias.
internal spec fn Sensor.doubted_rests(self) -> Int { @calibrator.doubted.size }

spec fn Sensor.has_saved_fit(self) -> Bool { @calibrator.has_saved_fit }
spec fn Sensor.start_time(self) -> Int { @orientation.trail.started_at }

// The latest reading of the board's clock.
internal spec fn Sensor.clock(self) -> Int { @reader.watch.reading }

// The most events that can come before this pass ends.
internal spec fn Sensor.events_left(self) -> Int { @reader.entries_left() }
