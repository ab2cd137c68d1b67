// What the balance said.
import ./median { is_median }
import ./units { Micrograms, Seconds }

// `is_marked` says that the log, or the person, noted a reset just before this reading.
pub data Reading { time: Seconds, weight: Micrograms, is_marked: Bool = false }

pub type Weighings { pub readonly readings: List<Reading> = [] }
  claim every reading in @readings { reading.time >= 0 }
  // The readings are in order of time, and no two share a second.
  claim every later in 0..@readings.size {
    every earlier in 0..later { @readings[earlier].time < @readings[later].time }
  }

pub fn Weighings.new() -> Weighings {
  claim result.readings.is_empty()

  Weighings {}
}

// Returns false, and adds nothing, unless the reading is later than all the others.
pub fn Weighings.add(edit self, reading: Reading) -> ignorable Bool {
  require reading.time >= 0
  claim result == every other in old @readings { other.time < reading.time }
  claim @readings == if result { old @readings + [reading] } else { old @readings }

  if @readings.last() is some(last) and last.time >= reading.time { return false }
  @readings.push(reading)
  true
}

pub fn Weighings.duration(self) -> Seconds {
  claim every reading in @readings { reading.time <= result }
  claim result == 0 or any reading in @readings { reading.time == result }

  @readings.last()?.time else 0
}

// The median time from one reading to the next.
pub fn Weighings.usual_interval(self) -> Seconds {
  claim is_median(result, @intervals())

  count = max(@readings.size - 1, 0)
  intervals = List.filled_by(count, i => @readings[i + 1].time - @readings[i].time)
  median.of(intervals)
}

pub spec fn Weighings.intervals(self) -> [Seconds] {
  range_list(0, @readings.size - 1).map(i => @readings[i + 1].time - @readings[i].time)
}
