# Swept Spectrum Analyzer

A simulated 3 GHz spectrum analyzer for test scripts to talk to. It takes SCPI commands over TCP, and sweeps in real time across steady, drifting and pulsed signals. Overdrive it, and it makes false signals of its own.

    stet build
    tmp/main --listen 127.0.0.1:5025

As on a bench instrument, there's no sign-in: anyone who can connect can change the settings.

## A first script

```python
import socket, struct

analyzer = socket.create_connection(("127.0.0.1", 5025)).makefile("rwb")

def send(line):
    analyzer.write(line.encode() + b"\n")
    analyzer.flush()

def ask(line):
    send(line)
    return analyzer.readline().decode().strip()

send("*RST;FREQ:CENT 100 MHz;SPAN 10 MHz")
print(ask("BAND?;SWE:TIME?;POW:ATT?"))  # 100000;0.0025;25

# Overdrive it, take one sweep, and fetch that.
send("POW:ATT 0;INIT:CONT OFF;INIT;FORM REAL,32;TRAC?")
size = int(analyzer.read(int(analyzer.read(2)[1:])))
levels = struct.unpack(f">{size // 4}f", analyzer.read(size))
analyzer.readline()
print(len(levels), max(levels))  # 1001 -10.0

# There are five peaks.
send("CALC:MARK:MAX")
while (hertz := ask("CALC:MARK:X?")) != "9.91E37":
    print(hertz, ask("CALC:MARK:Y?"))
    send("CALC:MARK:MAX:NEXT")

print(ask("MEAS:DIST?"))  # Those at 99 and 102 MHz are DISTORTION.
```

## Holding many sweeps

One sweep often misses the pulsed signal, or shows it as several peaks. The instrument can keep each point's highest, lowest and average level over a run of sweeps, and search those. This carries on from the script above:

```python
send("*RST;INIT:CONT OFF;FREQ:CENT 1090 MHz;SPAN 10 MHz;BAND 1 MHz;SWE:TIME 0.2")
send("SWE:COUN 7;CALC:MARK:PEAK:THR -60;INIT;*WAI")
print(ask("CALC:PEAK?").split(",")[0])  # The last sweep has about ten peaks.

send("CALC:SOUR MAX")
print(ask("CALC:PEAK?"))  # The maximum has one, at about 1090 MHz and -30 dBm.
```

**Sweeps that are in step with a pulse can all miss it.** If the sweep time is a multiple of the pulse's period, such as 7 ms or 0.21 s for this one, every sweep reaches a point at the same moment in that period, so more sweeps don't help. A simple fraction, such as 3.5 ms, is nearly as bad. If you don't know the period, try several sweep times.

## Moving the reference level

To give a plot a sensible top, find a peak and set the reference level to it. That costs no script a single run that has finished:

```python
send("*RST;INIT:CONT OFF;FREQ:CENT 100 MHz;SPAN 10 MHz;INIT")
send("CALC:MARK:MAX;SET:RLEV")
print(ask("DISP:TRAC:Y:RLEV?"))  # -10
print(len(ask("TRAC?").split(",")))  # 1001, from the same sweep
```

An automatic attenuation follows the reference level, and the next run uses it. The finished run keeps the old one, as its preambles show. **A run that's under way begins again if the attenuation moves,** and continuous sweeps are always under way. To keep those, fix the attenuation first.

## Several scripts at once

All scripts share the settings and the run.

**A run that ends answers everyone who was waiting for it,** whatever another script does next. The exception is for scenes of more than five signals, where a hold that takes over three seconds to work out is given up if it's discarded. A change before the end restarts the run, and the wait goes on.

**A script that has gone can't spoil the next one.** A killed client can look like one that has only closed its sending side, as netcat does, so both are treated alike. If another script changes the shared settings or the run while such a client is waiting, none of its later commands may change them. Its connection is closed at the first that would, after the replies so far. Otherwise its commands all run, even if it was killed. So to be sure that yours do, keep the connection open until the last reply.

The server can only go by a close that has reached it. It sees none if the client's machine is unplugged, or while the close is stuck behind more commands than the network's buffers hold.

## Commands

A line holds one or more commands, separated by `;`, and their replies come back as one line. A keyword may be cut to its capitals and written in either case, and what's in brackets may be left out. A command that's spelled as below always means the same, with or without a leading colon. It may also leave out the keywords that it shares with the one before, apart from that one's last, as in `FREQ:CENT 1 GHz;SPAN 1 MHz`. Numbers are in Hz, seconds, dB and dBm, unless they have a suffix such as `MHz` or `ms`.

Add `?` to a setting to read it.

| Setting | Values | After `*RST` |
|-|-|-|
| `[SENSe:]FREQuency:CENTer`, `:STARt`, `:STOP` | 0 to 3 GHz | the whole band |
| `[SENSe:]FREQuency:SPAN` | 100 Hz to 3 GHz | 3 GHz |
| `[SENSe:]BANDwidth[:RESolution]`, the filter's width | 1, 3, 10, 30 Hz … 3 MHz | automatic |
| `[SENSe:]SWEep:TIME` | 1 ms to 4000 s | automatic |
| `[SENSe:]POWer[:RF]:ATTenuation` | 0 to 70 dB | automatic |
| any of those three, followed by `:AUTO` | `ON`, or `OFF` to fix it where it is | `ON` |
| `DISPlay[:WINDow]:TRACe:Y[:SCALe]:RLEVel`, the reference level | -130 to 20 dBm | 0 |
| `[SENSe:]SWEep:POINts` | 101 to 10001 | 1001 |
| `[SENSe:]SWEep:COUNt`, the sweeps in a single run and in a hold | 1 to 1000 | 1 |
| `INITiate:CONTinuous` | `ON`, or `OFF` for single runs | `ON` |
| `FORMat[:TRACe][:DATA]` | `ASCii` or `REAL,32` | `ASC` |
| `FORMat:BORDer` | `NORMal` (big-endian) or `SWAPped` | `NORM` |
| `CALCulate:SOURce`, the levels for searches, the marker and `CALC:PEAK?` | `SWEep` for the newest sweep, or a hold's `MAXimum`, `MINimum` or `AVERage` | `SWE` |
| `CALCulate:MARKer:X` | a frequency | off |
| `CALCulate:MARKer:PEAK:EXCursion`, the fall on both sides of a peak | 0.001 to 200 dB | 6 |
| `CALCulate:MARKer:PEAK:THReshold`, the lowest peak | -200 to 200 dBm | -200 |

**To move the sweep, send the start and the stop next to each other on one line,** in either order, as in `FREQ:STAR 2 GHz;STOP 2.1 GHz`. If together they make a valid sweep, both take effect, wherever it was before. Otherwise each is taken alone, and keeps the other edge where it is. So a lone start is refused with -221 unless it's at least 100 Hz below the stop.

| Command | What it does |
|-|-|
| `*IDN?`, `*RST` | Identifies the instrument, or resets it |
| `SYSTem:ERRor[:NEXT]?`, `*CLS` | Takes the oldest error from the queue, or empties it |
| `INITiate[:IMMediate]`, `ABORt` | Starts a run of sweeps, or gives all of it up |
| `*OPC?`, `*WAI` | Waits for a single run to end. `*OPC?` then replies `1` |
| `[SENSe:]SWEep:COUNt:CURRent?` | How many sweeps have finished since the run began, up to the count, or 0 if there's no run |
| `[SENSe:]SWEep:UNCalibrated?` | `1` if the sweep is too fast for the filter, which shows signals low and wide |
| `TRACe[:DATA]? [TRACE1]` | The newest complete sweep in dBm, as text or an IEEE 488.2 block, even partway through a run. It waits if the first is under way |
| `TRACe:PREamble?` | Describes the trace that you last fetched: start, stop, points, filter width, sweep time, attenuation, uncalibrated, and when it began, in seconds since the server started |
| `HOLD:MAXimum?`, `:MINimum?`, `:AVERage?` | Each point's highest level, lowest level or mean power, in the same format as a trace. The hold is the finished single run, or the count's newest sweeps if they're continuous. It waits until there are enough |
| `HOLD:PREamble?` | Describes the hold that you last fetched: the fields of `TRAC:PRE?` for its first sweep, and then the count |
| `CALCulate:MARKer:MAXimum[:PEAK]` | Puts the marker on the highest point, and begins a search |
| `CALCulate:MARKer:MAXimum:NEXT`, `:LEFT`, `:RIGHt` | Steps to the highest or the nearest peak that the search hasn't visited. With none left, or if the step fails for another reason, the marker turns off |
| `CALCulate:MARKer:Y?` | The source's newest level at the marker |
| `CALCulate:MARKer:SET:RLEVel` | Sets the reference level to what `CALC:MARK:Y?` would give, if that's in range |
| `CALCulate:PEAKs?` | The number of peaks, and then each one's frequency and level, highest first |
| `MEASure:DISTortion?` | Sweeps twice, the second time with 10 dB more attenuation. Gives the number of peaks, and then each one's frequency, level, drop in dB, and `REAL`, `DISTORTION` or `UNSURE` |

A query that has no answer replies `9.91E37`, SCPI's "not a number", and queues an error. NOTES.md has the finer rules.

## How the settings are linked

- An automatic **filter** is the narrowest that's at least a hundredth of the span, up to 3 MHz. It's wider if a fixed sweep time needs that.
- An automatic **sweep time** is 2.5 × span / width², within its range. Anything faster is uncalibrated.
- An automatic **attenuation** is the least of 10, 15, 20 dB and so on that keeps the distortion of signals at the reference level down in the noise. A narrower filter has less noise, and so gets more.

## The signals

The built-in ones are steady at 100 and 101 MHz (-10 dBm) and at 103 MHz (-55 dBm), drifting between 433 and 435 MHz (-40 dBm), and pulsed at 1090 MHz (-30 dBm, for 1 ms in 7). For up to 32 of your own, in whole hertz and from -200 to 10 dBm, add `--scene FILE`:

```json
{"signals": [
  {"hertz": 2400000000, "dbm": -20},
  {"hertz": 868000000, "dbm": -45.5, "drift": {"to_hertz": 869000000, "ms": 5000}},
  {"hertz": 1030000000, "dbm": 0, "pulse": {"on_ms": 0.1, "off_ms": 4}}
]}
```

A drift takes `ms` each way, and repeats.

A signal may both drift and pulse. During one point of a sweep, it then counts from the lowest to the highest frequency at which it's on, and so do its false signals. **If a point holds several pulses, the gaps between their frequencies are filled in.** To see those gaps, sweep so fast that a point holds at most one pulse, and take the maximum of many sweeps.

Each point of a trace covers the frequencies that are nearest to it. Noise apart, it shows the most power that the filter passes at any one tuning among them, to within 0.05 dB. So a wide span shows steady signals as high as a narrow one does with the same filter, if both are calibrated.

## What's proved, and what's only tested

1. **Fixed settings.** This covers the settings that shape a sweep, the count and the reference level.
   - Proved: a setting that's accepted reads back as it was set. Every other one stays where it was fixed, or stays on automatic, except that the center and span move with the start and stop, and the other way round.
   - Proved: a value that's in range is accepted, unless it's a lone start or stop that would put the span or the center out of range. Then nothing changes.
   - Proved: no query changes a setting, and no command does but `*RST` and those that set one.
   - Only tested: which starts and stops on a line are paired. So are the sweep mode, the data format, the source and the marker's settings.
2. **Automatic settings.**
   - Proved: the filter, the sweep time and the attenuation follow the three rules under "How the settings are linked".
   - Only tested: the figures for each filter's noise, on which the attenuation's rule relies, and that the distortion then vanishes from a trace.
3. **Calibration.**
   - Proved: a sweep counts as uncalibrated exactly when it's too fast for its filter. That never happens with an automatic filter, nor with an automatic sweep time unless even 4000 s is too fast.
   - Only tested: that a calibrated sweep reads true, and an uncalibrated one low and wide.
4. **Traces.**
   - Proved: a trace from `TRAC?` has a level for each point, all from one complete sweep under one set of settings, whatever other scripts do meanwhile. Only the reference level may have moved during it, and only if the attenuation didn't follow. `TRAC:PRE?` is given that same sweep to describe, with the settings that were in force from its start to its end.
   - Only tested: that it's the newest sweep.
5. **Levels.** These are only tested, by comparing generated scenes and settings with a slow, separate model. The model takes the mixer's false signals from the program, and those have tests of their own.
6. **Peaks,** in a trace or a hold.
   - Proved: a search or a list finds all the peaks and nothing else, and any two have a dip between them. A list has each once, highest first.
   - Proved: once a search has begun, each step goes to the highest peak that it hasn't visited (the leftmost, in a tie), or to the nearest on the left or right, as asked. The marker only turns off when there's none. A search never stops twice on one peak, even the one where it began.
   - Proved: no step leaves the marker where it was, even if it fails. Only `CALC:MARK:MAX`, `CALC:MARK:X` and `*RST` end a search.
   - Only tested: that `CALC:MARK:MAX`, or the first step after `CALC:MARK:X`, begins the search and stops in the right place. So are `CALC:MARK:Y?`, and that a drifting signal which the sweep crosses once makes just one peak.
7. **The distortion check.**
   - Proved: it changes nothing in the instrument. Its second sweep has the first one's settings, with 10 dB more attenuation. It judges every peak by the limits in NOTES.md.
   - Only tested: that those limits really do tell real signals from distortion.
8. **Holds.**
   - Proved: a fetched hold is the whole single run, or the newest continuous sweeps, all complete and under one set of settings, as for a trace. `HOLD:PRE?` is given that same hold to describe. Fetching a hold leaves `TRAC:PRE?` alone, and fetching a trace leaves `HOLD:PRE?` alone.
   - Proved: the maximum and the minimum are exactly those of the hold's traces, and the average counts each trace's power once. A hold of one sweep equals its trace.
   - Checked on every call: that a hold has exactly its count of sweeps, in a row, and that the minimum ≤ the average ≤ the maximum. The proofs rely on these checks, and the connection would be closed if one failed.
   - Only tested: that the hold's traces are the ones that `TRAC?` shows, that each `HOLD` query picks the right one of the three, and that the average is within 0.002 dB. So is the work on a hold: its speed, and when it's shared, kept or stopped.
9. **The reference level.**
   - Proved: if no run is under way, or the attenuation stays as it is, moving the reference level keeps the finished sweeps and the hold, and makes nobody wait longer for the rest. Any other change to the settings in rule 1 discards the finished sweeps. No change to them begins a run if none is under way.
   - Proved: `CALC:MARK:SET:RLEV` sets the reference level to the level that it read from the marker, and only refuses one that's outside -130 to 20 dBm. If it queues an error, it changes nothing else.
   - Proved: neither way of setting the reference level moves a marker or ends a search.
   - Only tested: that `CALC:MARK:SET:RLEV` reads, waits and fails as `CALC:MARK:Y?` does.
10. **Scripts that have gone.**
    - Proved: every command that changes the instrument goes through the check for such a script.
    - Only tested: that the check stops the right commands, and no others.
11. **Waiting.**
    - Proved: once the sweep, run or hold that a command is waiting for has had its time, that's the one which the command finds, however late it looks and whatever change it's then told of. A change before the end takes effect.
    - Only tested: that each waiting command is told of each change and answered from what it finds, and that the work on a discarded hold goes on.

**All of these rules rely on some things that are only tested:**
- Reading commands and scenes, taking each command to the right rule, and writing replies.
- Storing each change in the instrument that all scripts share, and keeping its clock.
- That searches, lists and the distortion check are given the right levels, and the script's own excursion and threshold.
- That a command waits for as long as it should and then gives its answer, and the limits on a connection. One of those, the minute of work on a hold for a client that has closed its sending side, is tested by hand with slow/half_closed.py.

It isn't proved that nothing panics. Indexes, arithmetic and ranges that the compiler couldn't prove are checked at run time.
