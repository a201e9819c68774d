// Where the beats fall in each bar. Places are in ticks from the start of a full bar.
import ./music { UnitCount, Grouping, Time }
import ./score { Plan }

pub type Pulse {
  pub readonly time: Time,
  pub readonly grouping: Grouping,
  pub readonly beats: List<Int>,  // where each beat starts, and then the barline
  pub readonly has_unit_beats: Bool,
}
  claim @beats.size == @grouping.size + 1
    and every i, beat in @beats { beat == @grouping[..i].sum() * @time.unit_length() }
  claim every j, later in @beats {
    every i in 0..j { @beats[i] < later }
  }
  claim @beats.last() == @time.length()
  claim @has_unit_beats == @grouping.all(units => units == 1)

pub fn Pulse.new(time: Time, take grouping: Grouping) -> Pulse {
  require grouping.sum() == time.unit_count
  claim result.time == time and result.grouping == old grouping

  var beats: List<Int> = [0], now = 0
  for at, units in grouping {
    invariant beats.size == at + 1 and now == beats[at]

    now += units * time.unit_length()
    beats.push(now)
  }

  Pulse { time, has_unit_beats: grouping.all(units => units == 1), grouping, beats }
}

// A barline counts as a beat.
pub fn Pulse.is_on_beat(self, place: Int) -> Bool {
  claim result == @beats.has(place)

  @beats.get(@beats.partition_point(beat => beat < place)) == place
}

// Those after `start` and before `end`.
pub fn Pulse.beats_between(self, start: Int, end: Int) -> [Int] {
  require start < end
  claim result == @beats.filter(beat => start < beat < end)

  @beats[@beats.partition_point(beat => beat <= start)..@beats.partition_point(beat => beat < end)]
}

pub fn Pulse.middle(self) -> Int? {
  if @grouping.size == 4 { @beats[2] } else { none }
}

spec fn is_usual(grouping: Grouping, top: Int) -> Bool {
  goes_in_threes = top is 6 | 9 | 12 | 15 | 18 | 21 | 24 | 27 | 30
  grouping.sum() == top
    and grouping.all(units => units == if goes_in_threes { 3 } else if top > 32 { top } else { 1 })
}

fn usual_grouping(time: Time) -> Grouping {
  claim is_usual(result, time.unit_count)

  if time.unit_count > 32 { return [time.unit_count] }
  units: UnitCount = if time.unit_count > 3 and time.unit_count % 3 == 0 { 3 } else { 1 }
  List.filled(time.unit_count / units, units)
}

spec fn Pulse.is_that_of(self, plan: Plan, bar: Int) -> Bool {
  @time == plan.time_at(bar)
    and if plan.grouping_at(bar) is some(given) {
      @grouping == given
    } else {
      is_usual(@grouping, @time.unit_count)
    }
}

// One for each of the plan's measures. Bars share a pulse, since a grouping may be long.
pub fn pulses(plan: Plan) -> List<Frozen<Pulse>> {
  // **A grouping governs exactly the bars from its own to the next `beats` or `time` line.**
  claim result.size == plan.measures().size
  claim every i, pulse in result { pulse.value.is_that_of(plan, plan.bar_number(i)) }

  var pulses = List<Frozen<Pulse>>(), pulse = pulse_for(plan.time, plan.grouping)
  for index, measure in plan.measures() {
    invariant pulses.size == index
      and pulse.value.is_that_of(plan, max(plan.bar_number(index) - 1, 0))
    invariant every i, each in pulses { each.value.is_that_of(plan, plan.bar_number(i)) }

    if plan.changes.get(plan.first_bar() + index) is some(change)
        and (change.time is not none or change.grouping is not none) {
      pulse = pulse_for(measure.time, change.grouping)
    }

    pulses.push(pulse)
  }

  pulses
}

fn pulse_for(time: Time, given: Grouping?) -> Frozen<Pulse> {
  Frozen.of(Pulse(time, given else usual_grouping(time)))
}
