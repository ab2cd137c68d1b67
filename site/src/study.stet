// The recording that's open, and what has been found in it.
import ./rules/analysis { Analysis, Recording, Settings, analyze }
import ./rules/funnel { Minutes, Side }
import ./rules/windows { Scale }
import ./samples/samples { Sample }

// `sample` is none for a recording that came from the person's own files.
pub data Study {
  title: Text,
  sample: Sample?,
  recording: Frozen<Recording>,
  settings: Settings,
  analysis: Frozen<Analysis>,
}

// One point of the funnel.
pub data Choice { minutes: Minutes, side: Side }

pub var current = of_sample(:sticky)
pub var scale = Scale.percent
pub var choice = Choice { minutes: 60, side: :shortfall }

pub live found = @current.analysis
pub live rungs = funnel.usual_rungs(@found.trace, @found.measure(@scale))

fn of_sample(sample: Sample) -> Study {
  bench = samples.bench_for(sample)
  recording = bench.record()
  settings = Settings { pulsing: bench.pulsing }
  analysis = analyze(recording, settings) catch _ { panic("every sample can be analyzed") }
  Study {
    title: sample.title,
    sample,
    recording: Frozen.of(recording),
    settings,
    analysis: Frozen.of(analysis),
  }
}

pub fn choose(point: Choice) { @choice = point }

pub fn set_scale(chosen: Scale) { @scale = chosen }
