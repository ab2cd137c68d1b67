# Reviews

Each review is of the commit that it names. Bugs 1 and 2 of the first have since been fixed, and so have bugs 1 to 3
of the second.

## 2027-01-09, of commit 71c1e4d

I drove the built page in Chromium. On 240 random benches, with stalls, boluses, resets, gaps and garbled
rows, the funnel in units matched a separate model that tries every window. So did the pulses' due times,
and each downloaded recording opened again with the same figures. I also tried 30 odd weight cells, other
separators and encodings, files cut short or given twice, bad settings, and marking and unmarking a reset.
Nothing panicked. 60 days at a row a second opened in 27 s, and 200,000 pulses or 20,000 boluses in under 5 s,
though a stall of 100,000 pulses with as many bursts took 30 s.

Below, a drop is 0.499 mg and the settings are the defaults. Unless a case says otherwise, the log has a
reading every 10 s from 0 to 7,200 s, and the pump is flawless at 1 U/h, with a drop at each multiple of 180 s.

### Bugs, worst first

**1. A priming drop that takes five seconds to show cancels the evaporation, with no warning.**
- Input: 8 h at a reading a second, rounded to 0.1 mg, losing 0.4 mg/h. The rate is 0, and 1 U/h from 7,200 s,
  with a drop every 180 s from 7,380 s. In the rest, the weight gains 0.1 mg at each second from 3,600 to 3,604.
- Right: about 0.4 mg/h, an overall error of +1.0% and a burst at 1:00. The page gives all three if the same
  0.5 mg shows in one reading. README.md says that such a drop is listed, and a drop isn't evaporation.
- Seen: "0.028 ± 0.050 mg/h" and no burst. The overall error is −4.1%, and even the best 6 h window is −2.8%.
  A drop that shows at once does the same on a 0.01 mg balance with 70 µg of noise, read every 10 s:
  "0.036 ± 0.005 mg/h", and −4.2%.

**2. A slight drift between the pump's clock and the balance's shows as hundreds of missed pulses.**
- Input: 3 days at 5 U/h, with a drop every 36.0036 s. That's 0.01% slow, or 26 s in all.
- Right: one missed pulse at most, since 7,199 of the 7,200 drops are in the log, evenly spaced.
  README.md names no such limit.
- Seen: "Missed 667, in 667 stalls", beside an overall error of 0.0%. At 4 U/h for 7 days it's 556.
  At 0.8 U/h for 3 days, with a timer that's 0.1% slow, it's 11.

**3. Garbled rows can get a flawless pump a missed pulse and a burst.**
- Input: 2 U/h, with a drop at each multiple of 90 s. The five weights from 900 to 940 s are "OL".
- Right: no stall. The pulse at 900 s is seen or too small to resolve, since the balance wasn't read between
  its drop and 950 s, and had gained just that drop by then. With a sixth "OL" it's too small to resolve.
- Seen: "1 pulse missed, owing 0.050 U. After 50 s, 1 burst gave back 0.050 U (100%)." Blank weights do the
  same, and so does "OL" from 900 to 918 s at 5 U/h and a reading a second.

**4. A pump that's 40% short is told that a perfect one would show the same.**
- Input: 24 h at 0.1 U/h, with a weak drop of 0.300 mg at each multiple of 1,800 s.
- Right: no such excuse, since a perfect pump shows 0.0% in that window.
- Seen: the page opens on "Greatest shortfall in 1 h", −39.9%, and says under it, "This is about one pulse or
  less. Even a perfect pump shows that, as a window can end between pulses."

**5. The longest recordings can't be opened again once they're downloaded.**
- Input: 60 days at a row a second, as `time_s,weight_g` to five places from 25 g, which is 87 MB. Type 1 U/h,
  analyze it, download the recording and open that.
- Right: the same figures, as for any other downloaded recording.
- Seen: the download is 102.6 MB, and is refused with "It's over 100 MB."

### For the owner to decide

I saw each of these. README.md names the first nine, or the rule that they follow from.

- **At 0.05 U/h a catch-up at the next pulse comes too late.** Miss the pulse at 3:00:00, and give two at
  4:00:02. The page says "No burst gave it back", and offers to mark the burst as a reset.
- **Any note with "reset", "tare" or "zero" in it is a balance reset.** "alarm reset", on the row where five
  missed pulses are given back, hides that burst. The 2 min excess goes from +799.8% to +50.0%, and the overall
  error from 0.0% to −14.9%. A `reset` column that's all "N" breaks the record at every row.
- **A bolus and the basal take each other's blame.** A 0.2 U bolus that never comes is "Seen", 0.0%, if the
  catch-up of four missed pulses lands in its span. A full 0.1 U bolus is "Missed" if a pulse is missed there.
- **A bolus that's logged after the last weight goes without a word.** The dialog counts it, and then there's no list.
- **A stall that can't be resolved isn't listed.** On a 1 mg balance, an hour's jam shows "Missed 0".
- **Small resets and slow knocks count as delivery.** An unmarked tare of 0.499 mg gives −5.0% in 1 h, and
  5 mg that stays on the pan for 90 s gives an overall error of +25.2%.
- **Timing can blame or excuse a pump.** One that restarts its count on going from 1 to 0.8 U/h at 3,720 s gets
  a missed pulse. A missed last pulse is seen if a drop lands 40 min into the final stop.
- **Few readings can fake a burst or a miss.** Eleven of the random benches, all read every 15 to 60 s, had one,
  or a bolus that was out by a pulse. Those that I traced were beside a change of rate or a missing reading.
- **The plotted lengths flatter slow pulses.** At 0.1 U/h the page says within 5% "from 2 h up", until 125 min is typed.
- **A burst repays only the latest stall.** Miss the pulses at 1:00 and 1:15, and give both back at 1:18. The
  first has "No burst gave it back", and the second gets 200%.
- **Two stray quotes in a note lose rows uncounted.** With a ditto mark (`"`) as the note at 3,600 and 3,610 s,
  the second row and its 1 U bolus vanish, and the overall error is +50.0%. It's valid CSV, but the same
  quotes in a weight refuse the file. So does one quote in a garbled weight, as in `O"L`.
- **A last line that's cut short is taken as a weight.** `7200,19` for `7200,19.960` gives an overall error
  of −4.8%, and −238.5% in 2 min.
- **Clocks are compared only by the first row's date.** Two files whose elapsed times start 30 min apart are
  lined up if that date is blank or is written 09/01/2027. The page does say that the column isn't used.

## 2027-01-09, a second review, of commit 156eef7

The code is as it was above, so those bugs still stand. I drove the built page in Chromium, and looked where
that review didn't. On 120 random benches the funnel in percent matched a separate model that tries every
window, with Basal only, typed lengths, fixed intervals and all three strengths. A flawless pump got no stall
or burst at any of 17 phases against the log. Nothing panicked in 1,500 random clicks, keys and zooms, on
recordings from 1 s to 60 days long. A week with a new rate or a break at every second opened in under 15 s,
and so did 60 days with a new rate and a bolus every five minutes. I also tried bad tolerances, an unclosed
quote, a list's last page after a change of settings, and downloading a reset that was marked by hand.

The log is as above unless a case says otherwise. A bolus comes as a drop every 2 s, from 2 s after its time.

### Bugs, worst first

**1. A knock that's found still counts against the pump, if the balance takes a few seconds to settle.**
- Input: 24 h at 0.1 U/h and a reading a second, with a drop at each multiple of 1,800 s. The five readings
  from 40,000 s are too heavy by 5, 2.5, 1.5, 0.7 and 0.2 mg. After that the weight is true again.
- Right: an overall error of 0.0%, and within 5% from 2 h up, as the page gives if only the first of those is
  too heavy. The knock added no water, and README.md excepts only a slow knock whose rise is missed.
- Seen: the knock is listed, but the overall error is −10.4% and the funnel "never settles". The page opens on
  −250.5% in 1 h, in a window that begins a second into the knock, and blames "noise or evaporation". If those
  readings are too light instead, it's +10.4%, with a burst of 0.250 U and +250.4% in 1 h.

**2. A full bolus is called missed if the two clocks differ by under a minute, which the page accepts.**
- Input: the pump's file has `time_s` and `timestamp`, starts at 10:00:00, and has 1 U/h and a 1 U bolus at
  3,650 s. The balance's file has both columns too, and starts at 10:00:45. So the bolus lands from 3,607 to
  3,645 s by the balance's `time_s`, and on time by its `timestamp`.
- Right: seen, at 0.0%, or else a warning or a refusal, since the dates show the 45 s. At 61 s the files are
  refused. README.md's limits name water that comes after a span, but not before it.
- Seen: the dialog says that the dates are used "to compare the clocks", and raises no doubt. Then the bolus is
  "Missed", −100.0%, beside a burst of 1.000 U. With 10 s between the clocks, it's −25.0%. In a single file,
  a 0.2 U bolus that's logged 10 s late is "Missed" too.

**3. The overall error charges the pump for each pulse that a reset or a gap hid.**
- Input: 24 h at 0.1 U/h, with a drop at each multiple of 1,800 s. The balance is tared each hour from 3,600 to
  82,800 s, just after that moment's drop, so those rows read 0.000 and have the event "tare".
- Right: about 0%, or a warning. Every pulse that could be weighed came in full, and the page itself calls the
  other 23 too small to resolve. With each tare 10 s later, it gives +0.2%.
- Seen: "−47.8%, 1.250 U of 2.394 U", beside "Missed 0". At 1 U/h it's −4.5%. One break is enough: in 4 h at
  0.1 U/h, blank weights from 7,170 to 7,230 s give −12.0%.

**4. A pulse that a gap or a reset hid comes off a bolus, even one that's ten minutes later.**
- Input: 4 h at 0.1 U/h, with a drop at each multiple of 1,800 s, and a full 0.1 U bolus at 4,200 s. The weights
  from 3,570 to 3,630 s are blank.
- Right: the bolus is seen at 0.0%, or is too small to resolve. Its span is unbroken and gained just 0.1 U, and
  the page lists the pulse's 0.499 mg across the gap. README.md says that a pulse which a gap may have hidden
  has that reason beside it, and charges a bolus only with one that's missed or lands in its span.
- Seen: "Boluses missed 1", with 0.050 U delivered, −50.0%. A 0.05 U bolus gets −100.0%, and the pulse's
  reason is "During a bolus". At 1 U/h, a marked tare at 3,600 s gets a 0.1 U bolus at 3,650 s "Missed" too.

**5. A 1 mg balance that's logged in single precision gets a flawless pump 20 stalls.**
- Input: `weight_g` from 25 g, rounded to 1 mg and written as a 32-bit float, so 25.001 is 25.000999450683594.
- Right: 40 pulses too small to resolve, and none missed, as the page gives for the same weights written to
  three places. The balance's step is twice a drop, and no weight differs by over 1 µg between the two files.
- Seen: "Missed 20, in 20 stalls", each with a burst. The page doesn't show the step that it took the balance to have.

The earlier bug 4 also hides a missed pulse. With each drop 80 s early and the one at 3,520 s missing, the 6 min
shortfall of −50.0% has "0 missed" and "Even a perfect pump shows that".

### For the owner to decide

I saw each of these. README.md names the first seven, or the rule that they follow from.

- **The evaporation's margin can be 15 times too small.** With a 15 min rest, a 1 µg balance and 30 µg of noise,
  0.2 mg/h read as anything from 0.147 to 0.262 in six runs, always "± 0.004" and with no warning. A flawless
  pump at 0.1 U/h got from −5.2% to +6.1%. A leak of 0.3 mg/h in a 2 h rest makes 0.4 read as "0.100 ± 0.001".
- **Leaning on the bench to press tare is a burst.** With 5 mg extra in the reading before a marked tare, there's
  a burst of 0.501 U, and the overall error is +25.2%.
- **A knock can hide a real catch-up.** Miss five pulses from 3,600 s and give them back at 4,500 s. If one reading
  40 s later dips by 1.1 mg, the stall has no burst, and the overall error is −14.6%.
- **A slow bolus is missed.** A full 5 U at 0.25 U/min is "Missed", −73.0%, until the bolus speed is changed.
- **A gentle catch-up isn't one.** Four missed pulses that are repaid by ten at 140% are listed as still owed.
- **A fixed interval is taken to be dosed at its end.** A flawless pump that doses at the start of each 300 s
  gets a burst on going from 0.5 to 2 U/h, and a missed pulse on going back.
- **A logger that slows down loses the rest of the record.** After an hour at a reading a second, each reading
  of 23 h at one every 2 min is a gap. The overall error is then of the first hour alone.
- **Summer time isn't recognized in dates with no zone.** In spring a 2 h test becomes 3 h, with a gap and 20 pulses
  that were never commanded. In autumn the file is refused, since "the time goes backward".
- **The downloads don't carry the settings.** A funnel with Basal only has the same name and headings as one without.
  Choosing a sample drops your recording, its settings and its hand marks without asking, and a U-200 recording
  that's opened again after that is offered as U-100.
