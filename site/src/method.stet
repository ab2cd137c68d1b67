// Explains how the figures are found.
import widgets/dialog

pub view MethodSheet(on.close) {
  <dialog.Sheet side={:right} class="method" aria-label="How it works" on.close={on.close()}>
    <header>
      <h2>"How it works"</h2>
      <button class="ghost" on.click={on.close()}>"Close"</button>
    </header>
    <p>
      "A pump drips water onto a balance. The page adds back what evaporated, turns the weight into "
      "the dose of insulin with the same volume, and compares that with the commanded rates "
      "and boluses."
    </p>
    <h3>"The funnel"</h3>
    <p>
      "A window of each length is tried at every reading, and the highest and lowest errors are "
      "plotted. It counts only if it's complete, with no reset or gap anywhere in it. If the readings "
      "are uneven, it's measured to its last reading, which has to be in its last tenth."
    </p>
    <p>
      "A length between two that are plotted can be worse than either, most of all if pulses are far "
      "apart. Type any length to try it."
    </p>
    <p>
      "A percentage is of the window's own commanded dose. If a stop made that less than the pump's "
      "slowest rate would give, it's of that instead. Noise on the balance can take a short window "
      "below −100%."
    </p>
    <h3>"The overall error"</h3>
    <p>
      "It covers the whole record, but for each pulse or bolus of which a reset, a gap or a knock may "
      "have hidden some. That one's water and its dose are both left out, so it counts neither against "
      "the pump nor for it. A pulse is left out if the break came while its drop was landing, whatever "
      "it weighed. One that wasn't seen is taken to land when the others do."
    </p>
    <h3>"Pulses"</h3>
    <p>
      "Each commanded pulse gets the time halfway to its neighbors, shifted by the pump's usual lag. "
      "It's "<b>"seen"</b>" if at least half of it landed then, and "<b>"missed"</b>" if less did."
    </p>
    <p>
      "If the drops show that the pump's clock drifts steadily, by up to 0.1%, those times drift with "
      "it, and the summary says so. The funnel and the overall error still count what that costs."
    </p>
    <p>
      "Water only adds weight, so any fall is noise. A pulse is "<b>"too small to resolve"</b>" if "
      "it's under three times the largest fall nearby, or three of the balance's last digit. So is one "
      "with under three readings to itself, or one that may have landed during a break, or one that "
      "noise at the two ends of its time may have hidden."
    </p>
    <p>
      "Water that lands in a stop of ten minutes or more, over a minute before the pump runs again, "
      "is no part of a later pulse. It counts in the funnel, and is listed as a burst of its own."
    </p>
    <h3>"Stalls and bursts"</h3>
    <p>
      "A stall is a run of missed pulses. It also owes those beside them that were too small to "
      "resolve, as far as each was wholly in view and under half of it landed."
    </p>
    <p>
      "A burst is a pulse that's at least half as large again as it should be. With too few readings, "
      "it takes two pulses more than was due between them. A burst counts as catching "
      "up if it comes within an hour of a stall or its last burst, while some of that is still owed."
    </p>
    <h3>"Boluses"</h3>
    <p>
      "A bolus is commanded evenly at the bolus speed, on top of the basal rate, and waits if another "
      "is running. Its "<b>"span"</b>" runs from the last reading by its start to the first that's "
      "the settling time after its end. Boluses whose spans overlap are measured as one."
    </p>
    <p>
      "It delivered what its span gained, less the basal pulses hidden there. It's seen if at least "
      "half came, and missed if less did. It's too small to resolve if a break or an end of the record "
      "cuts its span, or if it's under three times the noise or the balance's last digit."
    </p>
    <p>
      "Water in a span is no part of a pulse or a burst. A pulse whose time overlaps a span is hidden "
      "unless half of it landed outside, and comes off the nearest bolus. So a pulse that's missed "
      "beside a bolus is charged to the bolus, and a catch-up that lands in its span is credited to it. "
      "Water that comes after the span is a burst."
    </p>
    <p>
      "Two clocks can differ, so if a bolus comes short and the minute before it has water that's no "
      "pulse's, its span begins a minute early. If that water may be a burst, or the longer span has "
      "a break in it, the bolus is too small to resolve. With no such water it's measured over its own "
      "span, even just after a reset, so one whose early water was all lost there reads short."
    </p>
    <p>
      "A bolus dilutes the basal error around it, so "
      <b>"Basal only"</b>
      " leaves every window that "
      "overlaps a span out of the funnel. If the basal never ran, the funnel is in units only."
    </p>
    <h3>"Resets"</h3>
    <p>
      "The record is broken where the log says reset, tare or zero, where the weight falls by more "
      "than the threshold, jumps up to zero or leaps by a gram, and where readings are missing. A "
      "smaller reset that nobody noted looks like noise or a burst, so note every one."
    </p>
    <p>
      "A rise of over the threshold is a "
      <b>"knock"</b>
      " if it's within a minute, or one reading, of "
      "such a fall that nobody marked. It breaks the record too. That can hide a real burst, and a "
      "knock that takes longer to come back still looks like one. What's left of a knock is given 10 s "
      "to die away: if the weight rises by over the threshold within 10 s of such a fall, no reading "
      "that near the fall is used."
    </p>
    <h3>"Evaporation"</h3>
    <p>
      "One steady rate is fitted to the stretches of ten minutes or more in which the pump was "
      "stopped and the weight didn't jump, either between two readings or in its mean from one minute "
      "to the next. A slow leak at those times would make it too low, and so would a drop that takes "
      "several minutes to show. "
      "A bolus's span, and the five minutes after the bolus, are left out. "
      "Its margin is the balance's step over the longest of those stretches, and you're warned if "
      "that's over 1% of the slowest rate. You can give your own in Settings."
    </p>
  </dialog.Sheet>
}
