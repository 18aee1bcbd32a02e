# Notes

## Open questions
- **Has a search visited a peak if it began near its top?** I took it that it has, if the trace stays within the excursion of the peak from there to the marker. So a step can't be used to snap onto the peak under the marker. The other way, a step could return to the signal that the marker was already on.
- **Should `TRAC?` after a `FORM:` command fetch the trace?** It does, so that a leading colon is never needed. Strict SCPI would read `FORM:BORD SWAP;TRAC?` as asking for the format.
- **May a search visit one pulsed signal several times?** It does, once for each pulse that shows as a peak. The built-in one is 10 peaks with a 10 MHz span, a 1 MHz filter and a 0.2 s sweep. The alternative is to join such peaks, which could hide separate signals.
- **Should `CALC:MARK:Y?` read the sweep that a search began with?** It reads the newest, so a script can zoom in between steps. But while sweeps are continuous, a drifting or pulsed signal may have gone: a second after a search finds the built-in drifting one at -40 dBm, the marker reads noise. `INIT:CONT OFF` avoids that.
- **Should the products of signals that drift together keep in step?** During one point, the mixer combines every frequency that one covers with every frequency that the other does. So two that move 1 MHz together within a point have a difference that's 2 MHz wide, and not a line. It only shows if they move further than the filter's width in one point.
- **Should the commands of a client that has gone be dropped?** They're carried out, since it may only have closed its sending side. With the largest scene, one line of marker readings can keep a core busy for about 25 minutes. Other scripts are still answered, more slowly.
- **May a peak that's mostly distortion be `REAL`, if a weaker real signal lies under it?** I took rule 5 to say no. The old limits allowed it from 6 to 8 dB above the raised noise, which can make up for what a product loses. A peak that drops at all there is now `UNSURE`. A real signal by itself rises there, so it's still `REAL`.
- **What is a point at which a product and a separate real signal are about as high?** It's `REAL` if the real one is within about 1 dB of the peak, since the point then does hold a real signal of that level. A narrower span separates them.
- **Is a signal still "lone" where its own harmonics overlap it, or each other, in the filter?** A lone signal should read exactly as it always has, but the mixer's products count toward a point's total. That takes a signal within a few filter widths of 0 Hz, or one that drifts far during one point. There the total wins, as rule 6 asks.

## Rules that must always hold
1. A setting that I fixed stays as I set it, until someone sets it again, puts it back on automatic or resets the instrument.
2. A sweep is marked uncalibrated exactly when it's too fast for its filter, and the automatic settings never cause that if they could avoid it.
3. A trace that I fetch comes from one complete sweep under one set of settings, whatever other scripts do meanwhile.
4. Stepping through peaks never takes me to the same one twice, and misses none.
5. The distortion check never calls a real signal distortion, or distortion a real signal, and it leaves my settings alone. It never calls a peak distortion when most of its power is real, nor real unless real signals alone would give most of it.
6. A point shows the most power that the filter saw in its slice, however wide the slice is.
7. Noise apart, and with the same settings, adding a signal never lowers a point by more than 0.05 dB.

## Other rules
- All connections share the settings and the sweep. Each has its own error queue, data format, marker, excursion and threshold. `*RST` resets what's shared and the sender's own, apart from its errors.
- A value that's out of range, or a filter width that doesn't exist, is refused and not adjusted. Extra digits are rounded off: to 1 Hz, 1 µs, 1 dB of attenuation, and 0.001 for levels and the marker.
- Center and span, and start and stop, are two views of one setting. Setting one of a pair keeps the other, or is refused with -221. So to move up the band, set the stop first.
- A sweep may hang over either end of the band, since moving the center never narrows the span.
- Any change to the settings discards the trace, and restarts a sweep that's under way. After a single sweep has ended, a change leaves nothing to fetch (-230) until `INIT`. Repeating a setting changes nothing.
- `INIT`, and switching `INIT:CONT` either way, discard the trace and begin a sweep.
- A search keeps the sweep, excursion and threshold with which it began, until `CALC:MARK:MAX`, `CALC:MARK:X` or `*RST`. So a script can zoom in on each peak between steps. After `CALC:MARK:X`, the first step begins a search from there. If the marker is on a peak's top, which reaches as far as the trace stays within the excursion of the peak, that peak counts as visited.
- The first and last points of a trace are never peaks. A pulsed signal can show as several peaks, or be missed by a fast sweep, as on a bench instrument.
- Noise apart, a point is within 0.05 dB of the greatest total of signals and products that the filter passes at any one tuning in its slice, calibrated or not. So signals that the filter tells apart aren't added together. Markers, peak lists and the distortion check use these levels.
- An uncalibrated sweep makes the filter wider, and a signal's power lower, by the factor s(r) / s(0.4). Here r is span / (sweep time × width²), and s(r) is √(1 + (r × ln 4 / π)²). So a sweep that's barely too fast is marked before the error shows.
- A pulsed signal counts in full if it's on at any time during a point, and a drifting one at every frequency that it covers then. It drifts smoothly, however narrow the filter or short the point.
- A scene's times are kept to 1 µs, and its frequencies can't have an exponent.
- The largest scene, at 10,001 points, gives its trace within a few seconds.
- Nothing follows the attenuation, and the span has no automatic mode.
- The noise is -150 dBm/Hz plus the attenuation, give or take 2.5 dB. The mixer makes second- and third-order products of each signal and each pair, with intercepts of 55 and 15 dBm. It doesn't compress.
- The distortion check may run while the attenuation is fixed, since it takes two sweeps of its own, which nobody can fetch, and never writes the setting.
- The distortion check takes two sweep times, under the settings with which it began, and `ABOR` doesn't stop it. Both sweeps see the same stretch of the signals. Above 60 dB of attenuation it's refused with -221.
- A peak is `DISTORTION` if it drops by 6 dB or more, though a real signal that's at least 6 dB weaker may lie under it. It's `REAL` if it drops by at most 1 dB and stays 8 dB above the raised noise, or doesn't drop at all and stays 6 dB above it. Otherwise it's `UNSURE`, and a narrower filter may settle it.
- A command that can't be read (-1xx) gets no reply, and drops the rest of its line. After other errors the line goes on. The queue holds 32 errors.
- A connection is closed after a line of over 4096 bytes, or an hour of silence, or sooner if it's idle and the server is full, or after a minute of not reading replies that have backed up. One that has closed its sending side waits at most a minute more for sweeps, and a last line with no line ending is ignored.
