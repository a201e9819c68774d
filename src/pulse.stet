// Where the beats fall in each bar. Places are in ticks from the start of a full bar.
import ./music { Beats, Grouping, Time }
import ./score { Measure, Plan }

pub type Pulse {
  pub readonly time: Time,
  pub readonly grouping: Grouping,
  pub readonly beats: List<Int>,  // where each beat starts, and then the barline
  pub readonly has_unit_beats: Bool,
}

pub fn Pulse.new(time: Time, take grouping: Grouping) -> Pulse {
  require grouping.sum() == time.beats

  var beats: List<Int> = [0], now = 0
  for units in grouping {
    now += units * time.unit_length()
    beats.push(now)
  }

  Pulse { time, has_unit_beats: grouping.all(units => units == 1), grouping, beats }
}

// A barline counts as a beat.
pub fn Pulse.is_on_beat(self, place: Int) -> Bool {
  @beats.get(@beats.partition_point(beat => beat < place)) == place
}

// Those after `start` and before `end`.
pub fn Pulse.beats_between(self, start: Int, end: Int) -> [Int] {
  require start < end

  @beats[@beats.partition_point(beat => beat <= start)..@beats.partition_point(beat => beat < end)]
}

pub fn Pulse.middle(self) -> Int? {
  if @grouping.size == 4 { @beats[2] } else { none }
}

pub fn usual_grouping(time: Time) -> Grouping {
  if time.beats > 32 { return [time.beats] }
  units: Beats = if time.beats > 3 and time.beats % 3 == 0 { 3 } else { 1 }
  List.filled(time.beats / units, units)
}

// One for each of the plan's measures. Bars share a pulse, since a grouping may be long.
pub fn pulses(plan: Plan, measures: [Measure]) -> List<Frozen<Pulse>> {
  var pulses = List<Frozen<Pulse>>(), pulse = pulse_from(plan, 0, plan.time)
  for index, measure in measures {
    bar = if plan.pickup is none { index + 1 } else { index }
    if plan.groupings.has(bar) or plan.changes.get(bar)?.time is not none {
      pulse = pulse_from(plan, bar, measure.time)
    }

    pulses.push(pulse)
  }

  pulses
}

fn pulse_from(plan: Plan, bar: Int, time: Time) -> Frozen<Pulse> {
  Frozen.of(Pulse(time, plan.groupings.get(bar) else usual_grouping(time)))
}
