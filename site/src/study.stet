// The recording that's open, and what has been found in it.
import ./rules/analysis { Analysis, Recording, Settings, analyze }
import ./rules/funnel { Minutes, Side }
import ./rules/windows { Scale }
import ./samples/samples { Sample }

// `sample` is none for a recording that came from the person's own files.
pub data Study {
  title: Text,
  sample: Sample?,
  recording: Frozen<Recording>,
  settings: Settings,
  analysis: Frozen<Analysis>,
}

// One point of the funnel.
pub data Choice { minutes: Minutes, side: Side }

const first_choice = Choice { minutes: 60, side: :shortfall }

pub var current = of_sample(:sticky)
pub var scale = Scale.percent
pub var choice = first_choice

pub live found = @current.analysis
pub live rungs = funnel.usual_rungs(@found.trace, @found.measure(@scale))

fn Study.new(
  title: Str,
  sample: Sample?,
  recording: Frozen<Recording>,
  settings: Settings,
) -> Study {
  Study { title, sample, recording, settings, analysis: Frozen.of(analyze(recording, settings)) }
}

fn of_sample(sample: Sample) -> Study {
  bench = samples.bench_for(sample)
  Study(sample.title, sample, Frozen.of(bench.record()), Settings {
    pulsing: bench.pulsing,
  }) catch _ {
    panic("every sample can be analyzed")
  }
}

pub fn choose(point: Choice) { @choice = point }

pub fn set_scale(chosen: Scale) { @scale = chosen }

pub fn open_sample(sample: Sample) { begin(of_sample(sample)) }

// If the recording is refused, the one that's open stays.
pub fn open(title: Str, take recording: Recording, settings: Settings) {
  begin(Study(title, none, Frozen.of(recording), settings))
}

// If these settings are refused, nothing changes.
pub fn adjust(settings: Settings) {
  @current = Study(@current.title, @current.sample, @current.recording, settings)
  keep_choice_valid()
}

fn begin(take study: Study) {
  @current = study
  @choice = first_choice
  keep_choice_valid()
}

// A short or broken recording may have no window of the chosen length, so the longest one is taken.
fn keep_choice_valid() {
  usable = @rungs.filter(rung => rung.extremes is not none)
  if usable.any(rung => rung.minutes == @choice.minutes) { return }
  if usable.last() is some(longest) { @choice.minutes = longest.minutes }
}
