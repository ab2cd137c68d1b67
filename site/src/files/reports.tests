import ../rules/analysis { Settings, analyze }
import ../samples/samples { Sample }
import ./assembly
import ./log

test "a sample that's written out and read back is the same recording" {
  bench = samples.bench_for(each(Sample.all))
  recording = bench.record()
  text = of_recording(analyze(recording, Settings { pulsing: bench.pulsing }))
  found = log.read("sample.csv", text)
  expect assembly.assemble(found, :logged(Frozen.of(found))) == recording
}
