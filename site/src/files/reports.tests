import ../rules/helpers { analyzed }
import ../rules/inputs { Settings }
import ../samples/samples { Sample }
import ./assembly { recording_in }

test "a sample that's written out and read back is the same recording" {
  bench = samples.bench_for(each(Sample.all))
  recording = bench.record()
  text = of_recording(analyzed(recording, settings: Settings { pulsing: bench.pulsing }))
  expect recording_in(text) == recording
}

// The pump is to give 1 U a minute, and gives 1, 0, 1 and 4.
const uneven = "time_min,weight_ug,rate_u_h\n0,0,60\n1,9982\n2,9982\n3,19964\n4,59892\n"

test "a reset that's marked by hand is still there when the recording is read back" {
  text = of_recording(analyzed(recording_in(uneven), settings: Settings { resets_by_hand: [180] }))
  expect analyzed(recording_in(text)).trace.interruptions().map(it => (it.kind, it.to))
    == [(:marked, 180)]
}

test "each side of the funnel is written with its own window" {
  found = analyzed(recording_in(uneven))
  rungs = [funnel.rung(found.trace, 2, found.measure(:units))]
  expect of_funnel(found, rungs, :units).lines()[1..] == [
    "2,excess,3.000000,120,240,2.000000,5.000000",
    "2,shortfall,-1.000000,0,120,2.000000,1.000000",
  ]
}

test "rates from before the first weight are still there when it's read back" {
  found = analyzed(recording_in("time_s,weight_mg,rate_u_h\n0,,2\n50,,1\n100,0\n150,0\n"))
  expect analyzed(recording_in(of_recording(found))).pulses.map(pulse => pulse.due) == [30]
}

test "boluses are read back as they were logged, and not as they were queued" {
  recording =
    recording_in("time_s,weight_mg,rate_u_h,bolus_u\n-5,,,0.001234\n0,0,1,50\n0,,,2\n10,0,,1\n")
  expect recording.boluses.size == 4
  expect recording_in(of_recording(analyzed(recording))) == recording
}

test "a recording with no boluses has no column for them" {
  expect of_recording(analyzed(recording_in(uneven))).lines()[0]
    == "time_s,weight_mg,rate_u_h,event"
}
