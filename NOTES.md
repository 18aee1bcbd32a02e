# Notes

## Open questions
There are none.

## Rules that must always hold
1. A setting that I fixed stays as I set it, until someone sets it again, puts it back on automatic or resets the instrument.
2. A sweep is marked uncalibrated exactly when it's too fast for its filter, and the automatic settings never cause that if they could avoid it.
3. A trace that I fetch comes from one complete sweep under one set of settings, whatever other scripts do meanwhile.
4. Stepping through the peaks of a trace or a hold never takes me to the same one twice, and misses none.
5. The distortion check never calls a real signal distortion, or distortion a real signal, and it leaves my settings alone. It never calls a peak distortion when most of its power is real, nor real unless real signals alone would give most of it.
6. A point shows the most power that the filter saw in its slice, however wide the slice is.
7. Noise apart, and with the same settings, adding a signal never lowers a point by more than 0.05 dB.
8. A hold comes from exactly its count of consecutive complete sweeps under one set of settings, with none skipped or counted twice, whatever other scripts do meanwhile.
9. At every point of one hold, the minimum ≤ the average ≤ the maximum. With a count of 1, all three equal the trace.
10. When `CALC:MARK:SET:RLEV` succeeds, the reference level reads back as the marker's level. When it fails, nothing changes but the error queue.
11. Setting the reference level, in either way, never moves a marker or ends a search.
12. A script that has gone never changes the instrument under one that took over while it waited.
13. A sweep that ends undisturbed answers every script that was waiting for it.
14. A trace's or hold's preamble always gives the settings under which it was swept.

## Other rules
These add to what README.md says.

### Commands and settings
- **Finding a command.** It's looked for at the root first, and then beside the last one. So `FORM:BORD SWAP;TRAC?` fetches the trace, where strict SCPI would give the format.
- **Errors.** A command that can't be read (-1xx) gets no reply, and drops the rest of its line. After other errors the line goes on. The queue keeps 32 errors.
- **Values.** One that's out of range, or a filter width that doesn't exist, is refused and not adjusted. Extra digits are rounded off: to 1 Hz, 1 µs, 1 dB of attenuation, a whole sweep, and 0.001 for levels and the marker. Repeating a setting, or having one refused, changes nothing.
- **Frequencies.** Center and span, and start and stop, are two views of one setting. Setting the center or the span keeps the other, so a sweep may hang over either end of the band. Starts and stops are paired from the left, an empty command doesn't part them, and a pair is one change.

### Runs
- **What discards a run.** A run's trace and hold are always discarded together.
  - `INIT`, and switching `INIT:CONT` either way, discard the run and begin another.
  - `ABOR` gives up an unfinished single run, restarts a continuous one, and leaves a single run that has finished.
  - A change to the shared settings, such as the count, restarts an unfinished run from its first sweep, and discards a finished one. With no run, a fetch gives -230 until `INIT`.
  - The reference level is the exception that README.md describes, and it never begins a run where none is under way. A run that outlives it keeps its levels, its preambles, its `SWE:COUN:CURR?` and the work on its hold.
- **Waiting.** Rule 13 is for one command at a time, so the `Y?` of `CALC:MARK:MAX;Y?` may come after another script's change. `*OPC?` and `*WAI` don't wait while sweeps are continuous. But if one is already waiting when another script makes them continuous, it goes on until a count of those sweeps has finished, and `ABOR` starts that count again.

### Holds
- **Which hold.** While sweeps are continuous, each command takes the hold that's newest when it begins. So two fetches may be of different holds, which `HOLD:PRE?` shows. A hold's levels include its sweeps' noise.
- **How soon.** With the built-in signals, a hold of 1000 sweeps of 1001 points is ready within two seconds of the last one's end, however long the instrument has been sweeping. Those two seconds don't allow for other scripts' holds. With a heavy scene, a hold may take as long as fetching its sweeps one by one, and other scripts are answered meanwhile. Once a finished single run's hold has been read, no script's reading of it redoes the work.
- **Giving up.** When a heavy scene's discarded hold is given up, the command waits for the next hold, or fails with -230 if none is coming. A shutdown stops the work with any scene.

### Peaks and the marker
- **The source.** Searches, `CALC:MARK:Y?` and `CALC:PEAK?` wait and fail as fetching the source's levels would, but change neither preamble. The first and last points are never peaks.
- **A search** keeps the levels, excursion and threshold with which it began, so a script can zoom in on each peak between steps. But `CALC:MARK:Y?` reads the newest levels of the current source, where a drifting or pulsed signal that the search found may have gone.
- **After `CALC:MARK:X`,** the first step begins a search from there. If the marker is on a peak's top, which reaches as far as the trace stays within the excursion of the peak, that peak counts as visited. So a step can't be used to snap onto the peak under the marker.
- **`CALC:MARK:SET:RLEV`** acts as if the script had sent the marker's level as the reference level. So an automatic attenuation follows it, and a level that's out of range is refused with -222.

### Levels
- **What a point shows.** README.md's rule applies to the total of the signals and the mixer's products, calibrated or not.
  - Signals that the filter tells apart aren't added together. But a lone signal that's within a few filter widths of 0 Hz, or that drifts far during one point, can read high where its own harmonics overlap it or each other.
  - A pulsed signal counts in full if it's on at any time during the point. A drifting one counts at every frequency that it covers then, and drifts smoothly, however narrow the filter or short the point.
  - The mixer combines every frequency that one signal covers with every frequency that the other does. So two that move 1 MHz together within a point have a difference that's 2 MHz wide, and not a line.
- **Noise and distortion.** The noise is -150 dBm/Hz plus the attenuation, give or take 2.5 dB. The mixer makes second- and third-order products of each signal and each pair, with intercepts of 55 and 15 dBm. It doesn't compress.
- **An uncalibrated sweep** makes the filter wider, and a signal's power lower, by the factor s(r) / s(0.4). Here r is span / (sweep time × width²), and s(r) is √(1 + (r × ln 4 / π)²). So a sweep that's barely too fast is marked before the error shows.
- **Scenes.** Their times are kept to 1 µs, and their frequencies can't have an exponent. The largest, at 10,001 points, gives its trace within a few seconds, at any sweep time.

### The distortion check
- **Its sweeps.** It takes two of its own, which nobody can fetch, and which see the same stretch of the signals. They take two sweep times, under the settings with which it began, even if the attenuation is fixed. It ignores the source and the count, and `ABOR` doesn't stop it. Above 60 dB of attenuation it's refused with -221.
- **Its verdicts.** A peak is `DISTORTION` if it drops by 6 dB or more, though a real signal that's at least 6 dB weaker may lie under it. It's `REAL` if it drops by at most 1 dB and stays 8 dB above the raised noise, or doesn't drop at all and stays 6 dB above it. Otherwise it's `UNSURE`, and a narrower filter may settle it. So a point that has both a product and a separate real signal is `REAL` if the real one is within about 1 dB of the peak, and a narrower span separates them.

### Connections
- **Limits.** A connection is closed after a line of over 4096 bytes, after a minute of not reading replies that have backed up, or after an hour of silence, which may be less if the server is full. One that has closed its sending side waits at most a minute more for sweeps and for the work on holds, and its last line is ignored if that has no line ending.
- **Scripts that have gone.** A script is overtaken if another changes the shared settings or the run while it waits, whether for sweeps or for the work on a trace or hold. It stays overtaken until it makes a change itself, or is still connected when its commands run out. An overtaken script is cut off as README.md says, whether it closed its sending side before the other's change or after it. Until then its commands are carried out. So with the largest scene, one line of marker readings can keep a core busy for about 25 minutes, while other scripts are answered more slowly.
