// The recording that's open, and what has been found in it.
import ./rules/analysis { Analysis }
import ./rules/funnel { Minutes, Side }
import ./rules/inputs { Recording, Settings }
import ./rules/passes { analyze }
import ./rules/trace { Point }
import ./rules/units { Seconds }
import ./rules/windows { Scale }
import ./samples/samples { Sample }

// `sample` is none for a recording that came from the person's own files. `skipped_rows` counts
// the garbled weights in its file of weights.
pub data Study {
  title: Text,
  sample: Sample?,
  recording: Frozen<Recording>,
  settings: Settings,
  skipped_rows: Int,
  analysis: Frozen<Analysis>,
}

// One point of the funnel.
pub data Choice { minutes: Minutes, side: Side }

// The window behind a point of the funnel. Its error is on the current scale.
pub data Chosen { from: Point, to: Point, first: Int, error: Int }

const first_choice = Choice { minutes: 60, side: :shortfall }

pub var current = of_sample(:sticky)
var wanted_scale = Scale.percent
pub var is_basal_only = false
pub var choice = first_choice

// This counts a point that's chosen again too, since that should bring its window back into view.
pub var choices_made = 0
pub var recordings_opened = 0

pub live found = @current.analysis

// With no basal, most windows have no dose for a percentage to be of.
pub live has_basal = @found.slowest_rate is not none
pub live scale = if @has_basal { @wanted_scale } else { Scale.units }

live measure = @found.measure(@scale, is_basal_only: @is_basal_only)
live usual_rungs = funnel.usual_rungs(@found.trace, @measure)

// A length that was typed has a rung for as long as it's chosen.
pub live rungs = funnel.with_length(@usual_rungs, @choice.minutes, @found.trace, @measure)

pub live has_boluses = not @found.deliveries.is_empty()
pub live breaks = @found.trace.interruptions()
pub live duration = @found.trace.duration()

pub live chosen = @rungs
  .first_where(rung => rung.minutes == @choice.minutes)
  ?.window(@choice.side)
  .map(window => {
    points = @found.trace.points
    Chosen {
      from: points[window.first],
      to: points[window.last],
      first: window.first,
      error: window.error,
    }
  })

fn Study.new(
  title: Str,
  sample: Sample?,
  recording: Frozen<Recording>,
  settings: Settings,
  skipped_rows: Int,
) -> Study {
  Study {
    title,
    sample,
    recording,
    settings,
    skipped_rows,
    analysis: Frozen.of(analyze(recording, settings)),
  }
}

fn of_sample(sample: Sample) -> Study {
  bench = samples.bench_for(sample)
  settings = Settings { pulsing: bench.pulsing }
  Study(sample.title, sample, Frozen.of(bench.record()), settings, skipped_rows: 0) catch _ {
    panic("every sample can be analyzed")
  }
}

pub fn choose(point: Choice) {
  @choice = point
  @choices_made += 1
}

// Moves the choice to the next longer or shorter rung that has a window, if there is one.
pub fn step(is_longer: Bool) {
  usable = @rungs.filter(rung => rung.extremes is not none).map(rung => rung.minutes)
  next = if is_longer {
    usable.first_where(it => it > @choice.minutes)
  } else {
    usable.last_where(it => it < @choice.minutes)
  }

  if next is some(minutes) { choose(Choice { ..@choice, minutes }) }
}

pub fn set_scale(wanted: Scale) {
  @wanted_scale = wanted
  choose(@choice)
}

pub fn set_basal_only(is_on: Bool) {
  @is_basal_only = is_on
  choose(nearest_usable(@choice))
}

pub fn open_sample(sample: Sample) { begin(of_sample(sample)) }

// If the recording is refused, the one that's open stays.
pub fn open(title: Str, take recording: Recording, settings: Settings, skipped_rows: Int) {
  begin(Study(title, none, Frozen.of(recording), settings, skipped_rows))
}

// If these settings are refused, nothing changes.
pub fn adjust(settings: Settings) {
  @current =
    Study(@current.title, @current.sample, @current.recording, settings, @current.skipped_rows)
  choose(nearest_usable(@choice))
}

pub fn mark_reset(time: Seconds, is_reset: Bool) {
  var times = @current.settings.resets_by_hand.filter(other => other != time)
  if is_reset { times.push(time) }
  adjust(Settings { ..@current.settings, resets_by_hand: times }) catch _ {
    panic("a reset is no reason to refuse a recording")
  }
}

fn begin(take study: Study) {
  @current = study
  @is_basal_only = false
  @recordings_opened += 1
  choose(nearest_usable(first_choice))
}

// A short or broken recording may have no window of the chosen length, so a shorter one is taken.
fn nearest_usable(point: Choice) -> Choice {
  rung = @rungs.last_where(it => it.minutes <= point.minutes and it.extremes is not none)
  Choice { ..point, minutes: rung?.minutes else point.minutes }
}
