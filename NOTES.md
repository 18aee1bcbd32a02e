# Notes

## Open questions
There are none.

## Rules that must always hold
1. A setting that I fixed stays as I set it, until someone sets it again, puts it back on automatic or resets the instrument.
2. A sweep is marked uncalibrated exactly when it's too fast for its filter, and the automatic settings never cause that if they could avoid it.
3. A trace that I fetch comes from one complete sweep under one set of settings, whatever other scripts do meanwhile.
4. Stepping through the peaks of a trace or a hold never takes me to the same one twice, and misses none.
5. The distortion check never calls a real signal distortion, or distortion a real signal, and it leaves my settings alone. It never calls a peak distortion when most of its power is real, nor real unless real signals alone would give most of it.
6. A point shows the most power that the filter saw in its slice, however wide the slice is.
7. Noise apart, and with the same settings, adding a signal never lowers a point by more than 0.05 dB.
8. A hold comes from exactly its count of consecutive complete sweeps under one set of settings, with none skipped or counted twice, whatever other scripts do meanwhile.
9. At every point of one hold, the minimum ≤ the average ≤ the maximum. With a count of 1, all three equal the trace.
10. When `CALC:MARK:SET:RLEV` succeeds, the reference level reads back as the marker's level. When it fails, nothing changes but the error queue.
11. Setting the reference level, in either way, never moves a marker or ends a search.
12. A script that has gone never changes the instrument under one that took over while it waited.
13. A sweep that ends undisturbed answers every script that was waiting for it.
14. A trace's or hold's preamble always gives the settings under which it was swept.

## Other rules
- All connections share the settings and the sweep. Each has its own error queue, data format, preambles, source, marker, excursion and threshold. `*RST` resets what's shared and the sender's own, apart from its errors.
- A value that's out of range, or a filter width that doesn't exist, is refused and not adjusted. Extra digits are rounded off: to 1 Hz, 1 µs, 1 dB of attenuation, a whole sweep, and 0.001 for levels and the marker.
- Center and span, and start and stop, are two views of one setting. Setting one of a pair keeps the other, or is refused with -221. A start and a stop that are next to each other on a line, and together make a valid sweep, are one change. They're paired from the left, and an empty command doesn't part them.
- A sweep may hang over either end of the band, since moving the center never narrows the span.
- A single run is as many sweeps as the count, back to back. The hold is the finished run, or that many of the newest sweeps while they're continuous. Whatever discards the trace discards the hold.
- Moving the reference level never costs a script a finished single run. Its trace and hold keep their levels and preambles, `SWE:COUN:CURR?` stays, and work on the hold isn't stopped or done again. An automatic attenuation still follows, for the next run. It never begins a run where none is under way.
- A run that's under way, single or continuous, goes on in the same way if the attenuation stays as it is. If the attenuation follows, it begins again.
- Any other change to the settings, such as the count, discards the trace, and restarts an unfinished run from its first sweep. After a single run has ended, a change leaves nothing to fetch (-230) until `INIT`. Repeating a setting changes nothing.
- `INIT`, and switching `INIT:CONT` either way, discard the trace and begin a run. `ABOR` gives up all of an unfinished single run, leaving nothing to fetch, and restarts a continuous one. It leaves a single run that has finished.
- `*OPC?` and `*WAI` don't wait while sweeps are continuous. But if one is already waiting when another script makes them continuous, it goes on until a count of those sweeps has finished, and `ABOR` then starts that count again.
- Once the sweep, run or hold that a command is waiting for is complete, the command is answered from it, whatever other scripts do next. That's for the one command, so the `Y?` of `CALC:MARK:MAX;Y?` may come after a change.
- A hold's maximum and minimum are exactly those of its sweeps' traces, noise included. Its average is the mean of their milliwatts, to 0.002 dB.
- While sweeps are continuous, each command takes the hold that's newest when it begins, or waits for the first. So two fetches may be of different holds, which `HOLD:PRE?` shows.
- Only `HOLD:MAX?`, `HOLD:MIN?` and `HOLD:AVER?` change what `HOLD:PRE?` describes, and only `TRAC?` changes `TRAC:PRE?`. A search changes neither.
- Searches, `CALC:MARK:Y?` and `CALC:PEAK?` use the source's levels, and wait and fail as fetching those would. Changing the source discards nothing. The distortion check ignores the source and the count.
- With the built-in signals, a hold of 1000 sweeps of 1001 points is ready within two seconds of the last one's end, however long the instrument has been sweeping. Those two seconds don't allow for other scripts' holds, which share the same cores. Once a finished single run's hold has been read, no script's reading of it redoes the work.
- With a heavy scene, which is one of more than five signals, a hold may take as long as fetching its sweeps one by one, and other scripts are answered meanwhile. If the hold is discarded, that work stops once it has had three seconds, and the command then waits for the next hold or fails with -230. With other scenes it's always finished. A shutdown stops it with any scene.
- A search keeps the levels, excursion and threshold with which it began, until `CALC:MARK:MAX`, `CALC:MARK:X` or `*RST`. So a script can zoom in on each peak between steps. After `CALC:MARK:X`, the first step begins a search from there. If the marker is on a peak's top, which reaches as far as the trace stays within the excursion of the peak, that peak counts as visited. So a step can't be used to snap onto the peak under the marker.
- `CALC:MARK:Y?` reads the newest levels, and not those with which a search began. So while sweeps are continuous, a drifting or pulsed signal that a search found may have gone. If the source changes during a search, it reads the new source, while the steps keep to the old levels.
- `CALC:MARK:SET:RLEV` waits and fails as `CALC:MARK:Y?` would, and then acts as if the script had sent that level as the reference level. So one that's outside -130 to 20 dBm is refused with -222, and an automatic attenuation follows it.
- The first and last points of a trace are never peaks. A pulsed signal can show as several peaks, or be missed by a fast sweep, as on a bench instrument. A search visits each of those peaks.
- Noise apart, a point is within 0.05 dB of the greatest total of signals and products that the filter passes at any one tuning in its slice, calibrated or not. So signals that the filter tells apart aren't added together. Markers, peak lists and the distortion check use these levels.
- The mixer's products count toward that total even for a lone signal. So one that's within a few filter widths of 0 Hz, or that drifts far during one point, can read high where its own harmonics overlap it or each other.
- An uncalibrated sweep makes the filter wider, and a signal's power lower, by the factor s(r) / s(0.4). Here r is span / (sweep time × width²), and s(r) is √(1 + (r × ln 4 / π)²). So a sweep that's barely too fast is marked before the error shows.
- A pulsed signal counts in full if it's on at any time during a point, and a drifting one at every frequency that it covers then. It drifts smoothly, however narrow the filter or short the point.
- One that both drifts and pulses counts from the lowest to the highest frequency at which it's on during the point, and its products are made from that range.
- A scene's times are kept to 1 µs, and its frequencies can't have an exponent.
- The largest scene, at 10,001 points, gives its trace within a few seconds, at any sweep time.
- Nothing follows the attenuation, and the span has no automatic mode.
- The noise is -150 dBm/Hz plus the attenuation, give or take 2.5 dB. The mixer makes second- and third-order products of each signal and each pair, with intercepts of 55 and 15 dBm. It doesn't compress.
- During one point, the mixer combines every frequency that one signal covers with every frequency that the other does. So two that move 1 MHz together within a point have a difference that's 2 MHz wide, and not a line.
- The distortion check may run while the attenuation is fixed, since it takes two sweeps of its own, which nobody can fetch, and never writes the setting.
- The distortion check takes two sweep times, under the settings with which it began, and `ABOR` doesn't stop it. Both sweeps see the same stretch of the signals. Above 60 dB of attenuation it's refused with -221.
- A peak is `DISTORTION` if it drops by 6 dB or more, though a real signal that's at least 6 dB weaker may lie under it. It's `REAL` if it drops by at most 1 dB and stays 8 dB above the raised noise, or doesn't drop at all and stays 6 dB above it. Otherwise it's `UNSURE`, and a narrower filter may settle it. So a peak that's mostly distortion is never `REAL`, even with a weaker real signal under it.
- A point that holds both a product and a separate real signal is `REAL` if the real one is within about 1 dB of the peak. A narrower span separates them.
- A command is looked for at the root before it's looked for beside the last one. So `FORM:BORD SWAP;TRAC?` fetches the trace, where strict SCPI would give the format.
- A command that can't be read (-1xx) gets no reply, and drops the rest of its line. After other errors the line goes on. The queue holds 32 errors.
- A connection is closed after a line of over 4096 bytes, or an hour of silence, or sooner if it's idle and the server is full, or after a minute of not reading replies that have backed up. One that has closed its sending side waits at most a minute more for sweeps and for the work on holds, and a last line with no line ending is ignored.
- A script is overtaken if another changes the shared settings or the run while it waits, whether for sweeps or for the work on a trace or hold. Repeating a setting, or having one refused, isn't a change. It stays overtaken until it makes a change itself, or is still connected when its commands run out.
- An overtaken script that has closed its sending side, before that change or after it, is cut off at its first command that would change the shared settings or the run. It's sent the replies so far.
- The other commands of a client that has gone are carried out, since it may only have closed its sending side. With the largest scene, one line of marker readings can keep a core busy for about 25 minutes, while other scripts are answered more slowly.
