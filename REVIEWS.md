# Reviews

## 2027-01-09, of commit 71c1e4d

I drove the built page in Chromium. On 240 random benches, with stalls, boluses, resets, gaps and garbled
rows, the funnel in units matched a separate model that tries every window. So did the pulses' due times,
and each downloaded recording opened again with the same figures. I also tried 30 odd weight cells, other
separators and encodings, files cut short or given twice, bad settings, and marking and unmarking a reset.
Nothing panicked. 60 days at a row a second opened in 27 s, and 200,000 pulses or 20,000 boluses in under 5 s,
though a stall of 100,000 pulses with as many bursts took 30 s.

Below, a drop is 0.499 mg and the settings are the defaults. Unless a case says otherwise, the log has a
reading every 10 s from 0 to 7,200 s, and the pump is flawless at 1 U/h, with a drop at each multiple of 180 s.

### Bugs, worst first

**1. A priming drop that takes five seconds to show cancels the evaporation, with no warning.**
- Input: 8 h at a reading a second, rounded to 0.1 mg, losing 0.4 mg/h. The rate is 0, and 1 U/h from 7,200 s,
  with a drop every 180 s from 7,380 s. In the rest, the weight gains 0.1 mg at each second from 3,600 to 3,604.
- Right: about 0.4 mg/h, an overall error of +1.0% and a burst at 1:00. The page gives all three if the same
  0.5 mg shows in one reading. README.md says that such a drop is listed, and a drop isn't evaporation.
- Seen: "0.028 ± 0.050 mg/h" and no burst. The overall error is −4.1%, and even the best 6 h window is −2.8%.
  A drop that shows at once does the same on a 0.01 mg balance with 70 µg of noise, read every 10 s:
  "0.036 ± 0.005 mg/h", and −4.2%.

**2. A slight drift between the pump's clock and the balance's shows as hundreds of missed pulses.**
- Input: 3 days at 5 U/h, with a drop every 36.0036 s. That's 0.01% slow, or 26 s in all.
- Right: one missed pulse at most, since 7,199 of the 7,200 drops are in the log, evenly spaced.
  README.md names no such limit.
- Seen: "Missed 667, in 667 stalls", beside an overall error of 0.0%. At 4 U/h for 7 days it's 556.
  At 0.8 U/h for 3 days, with a timer that's 0.1% slow, it's 11.

**3. Garbled rows can get a flawless pump a missed pulse and a burst.**
- Input: 2 U/h, with a drop at each multiple of 90 s. The five weights from 900 to 940 s are "OL".
- Right: no stall. The pulse at 900 s is seen or too small to resolve, since the balance wasn't read between
  its drop and 950 s, and had gained just that drop by then. With a sixth "OL" it's too small to resolve.
- Seen: "1 pulse missed, owing 0.050 U. After 50 s, 1 burst gave back 0.050 U (100%)." Blank weights do the
  same, and so does "OL" from 900 to 918 s at 5 U/h and a reading a second.

**4. A pump that's 40% short is told that a perfect one would show the same.**
- Input: 24 h at 0.1 U/h, with a weak drop of 0.300 mg at each multiple of 1,800 s.
- Right: no such excuse, since a perfect pump shows 0.0% in that window.
- Seen: the page opens on "Greatest shortfall in 1 h", −39.9%, and says under it, "This is about one pulse or
  less. Even a perfect pump shows that, as a window can end between pulses."

**5. The longest recordings can't be opened again once they're downloaded.**
- Input: 60 days at a row a second, as `time_s,weight_g` to five places from 25 g, which is 87 MB. Type 1 U/h,
  analyze it, download the recording and open that.
- Right: the same figures, as for any other downloaded recording.
- Seen: the download is 102.6 MB, and is refused with "It's over 100 MB."

### For the owner to decide

I saw each of these. README.md names the first nine, or the rule that they follow from.

- **At 0.05 U/h a catch-up at the next pulse comes too late.** Miss the pulse at 3:00:00, and give two at
  4:00:02. The page says "No burst gave it back", and offers to mark the burst as a reset.
- **Any note with "reset", "tare" or "zero" in it is a balance reset.** "alarm reset", on the row where five
  missed pulses are given back, hides that burst. The 2 min excess goes from +799.8% to +50.0%, and the overall
  error from 0.0% to −14.9%. A `reset` column that's all "N" breaks the record at every row.
- **A bolus and the basal take each other's blame.** A 0.2 U bolus that never comes is "Seen", 0.0%, if the
  catch-up of four missed pulses lands in its span. A full 0.1 U bolus is "Missed" if a pulse is missed there.
- **A bolus that's logged after the last weight goes without a word.** The dialog counts it, and then there's no list.
- **A stall that can't be resolved isn't listed.** On a 1 mg balance, an hour's jam shows "Missed 0".
- **Small resets and slow knocks count as delivery.** An unmarked tare of 0.499 mg gives −5.0% in 1 h, and
  5 mg that stays on the pan for 90 s gives an overall error of +25.2%.
- **Timing can blame or excuse a pump.** One that restarts its count on going from 1 to 0.8 U/h at 3,720 s gets
  a missed pulse. A missed last pulse is seen if a drop lands 40 min into the final stop.
- **Few readings can fake a burst or a miss.** Eleven of the random benches, all read every 15 to 60 s, had one,
  or a bolus that was out by a pulse. Those that I traced were beside a change of rate or a missing reading.
- **The plotted lengths flatter slow pulses.** At 0.1 U/h the page says within 5% "from 2 h up", until 125 min is typed.
- **A burst repays only the latest stall.** Miss the pulses at 1:00 and 1:15, and give both back at 1:18. The
  first has "No burst gave it back", and the second gets 200%.
- **Two stray quotes in a note lose rows uncounted.** With a ditto mark (`"`) as the note at 3,600 and 3,610 s,
  the second row and its 1 U bolus vanish, and the overall error is +50.0%. It's valid CSV, but the same
  quotes in a weight refuse the file. So does one quote in a garbled weight, as in `O"L`.
- **A last line that's cut short is taken as a weight.** `7200,19` for `7200,19.960` gives an overall error
  of −4.8%, and −238.5% in 2 min.
- **Clocks are compared only by the first row's date.** Two files whose elapsed times start 30 min apart are
  lined up if that date is blank or is written 09/01/2027. The page does say that the column isn't used.
