# Swept Spectrum Analyzer

This program simulates a 3 GHz spectrum analyzer, which is an instrument that plots the strength of radio signals against their frequency. It lets a test engineer write and try measurement scripts without the real instrument.

It takes SCPI, the text commands that bench instruments use, over TCP. It sweeps in real time across made-up steady, drifting and pulsed signals. Like a real analyzer, it trades speed against detail, and makes false signals of its own if it's overdriven.

## Running it

Build the server and start it from the top of this project. It runs until you press Ctrl-C.

    stet build
    tmp/main --listen 127.0.0.1:5025

As on a bench instrument, there's no sign-in, so anyone who can connect can change the settings.

## A first script

Save this as first.py, and run `python3 first.py` in another terminal. It tunes to the signals around 100 MHz, fetches a trace, which is the levels of one sweep, and visits each peak. Then it asks which peaks are real.

```python
import socket, struct

analyzer = socket.create_connection(("127.0.0.1", 5025)).makefile("rwb")

def send(line):
    analyzer.write(line.encode() + b"\n")
    analyzer.flush()

def ask(line):
    send(line)
    return analyzer.readline().decode().strip()

send("*RST;FREQ:CENT 100 MHz;SPAN 10 MHz")
print(ask("BAND?;SWE:TIME?;POW:ATT?"))  # 100000;0.0025;25

# Overdrive it, take one sweep, and fetch that.
send("POW:ATT 0;INIT:CONT OFF;INIT;FORM REAL,32;TRAC?")
size = int(analyzer.read(int(analyzer.read(2)[1:])))
levels = struct.unpack(f">{size // 4}f", analyzer.read(size))
analyzer.readline()
print(len(levels), max(levels))  # 1001 -10.0

# There are five peaks.
send("CALC:MARK:MAX")
while (hertz := ask("CALC:MARK:X?")) != "9.91E37":
    print(hertz, ask("CALC:MARK:Y?"))
    send("CALC:MARK:MAX:NEXT")

print(ask("MEAS:DIST?"))  # Those at 99 and 102 MHz are DISTORTION.
```

## Commands

A line has one or more commands, separated by `;`, and their replies come back as one line. A keyword may be cut to its capitals and written in either case, and what's in brackets may be left out.

A command that's spelled as below always means the same, with or without a leading colon. It may also leave out the keywords that it shares with the one before, apart from that one's last, as in `FREQ:CENT 1 GHz;SPAN 1 MHz`.

Numbers are in Hz, seconds, dB and dBm, unless they have a suffix such as `MHz` or `ms`. Add `?` to a setting to read it.

| Setting | Values | After `*RST` |
|-|-|-|
| `[SENSe:]FREQuency:CENTer`, `:STARt`, `:STOP` | 0 to 3 GHz | the whole band |
| `[SENSe:]FREQuency:SPAN` | 100 Hz to 3 GHz | 3 GHz |
| `[SENSe:]BANDwidth[:RESolution]`, the filter's width | 1, 3, 10, 30 Hz … 3 MHz | automatic |
| `[SENSe:]SWEep:TIME` | 1 ms to 4000 s | automatic |
| `[SENSe:]POWer[:RF]:ATTenuation` | 0 to 70 dB | automatic |
| any of those three, followed by `:AUTO` | `ON`, or `OFF` to fix it where it is | `ON` |
| `DISPlay[:WINDow]:TRACe:Y[:SCALe]:RLEVel`, the reference level | -130 to 20 dBm | 0 |
| `[SENSe:]SWEep:POINts` | 101 to 10001 | 1001 |
| `[SENSe:]SWEep:COUNt`, the sweeps in a single run and in a hold | 1 to 1000 | 1 |
| `INITiate:CONTinuous` | `ON`, or `OFF` for single runs | `ON` |
| `FORMat[:TRACe][:DATA]` | `ASCii` or `REAL,32` | `ASC` |
| `FORMat:BORDer` | `NORMal` (big-endian) or `SWAPped` | `NORM` |
| `CALCulate:SOURce`, the levels for searches, the marker and `CALC:PEAK?` | `SWEep` for the newest sweep, or a hold's `MAXimum`, `MINimum` or `AVERage` | `SWE` |
| `CALCulate:MARKer:X` | a frequency | off |
| `CALCulate:MARKer:PEAK:EXCursion`, the fall on both sides of a peak | 0.001 to 200 dB | 6 |
| `CALCulate:MARKer:PEAK:THReshold`, the lowest peak | -200 to 200 dBm | -200 |

**To move the sweep, send the start and the stop next to each other on one line,** in either order, as in `FREQ:STAR 2 GHz;STOP 2.1 GHz`. If together they make a valid sweep, both take effect, wherever it was before. Otherwise each is taken alone, and keeps the other edge where it is. So a lone start is refused with -221 unless it's at least 100 Hz below the stop.

| Command | What it does |
|-|-|
| `*IDN?`, `*RST` | Identifies the instrument, or resets it |
| `SYSTem:ERRor[:NEXT]?`, `*CLS` | Takes the oldest error from the queue, or empties it |
| `INITiate[:IMMediate]`, `ABORt` | Starts a run of sweeps, or gives all of it up |
| `*OPC?`, `*WAI` | Waits for a single run to end. `*OPC?` then replies `1` |
| `[SENSe:]SWEep:COUNt:CURRent?` | How many sweeps have finished since the run began, up to the count, or 0 if there's no run |
| `[SENSe:]SWEep:UNCalibrated?` | `1` if the sweep is too fast for the filter, which shows signals low and wide |
| `TRACe[:DATA]? [TRACE1]` | The newest complete sweep in dBm, as text or an IEEE 488.2 block, even partway through a run. It waits if the first is under way |
| `TRACe:PREamble?` | Describes the trace that you last fetched: start, stop, points, filter width, sweep time, attenuation, uncalibrated, and when it began, in seconds since the server started |
| `HOLD:MAXimum?`, `:MINimum?`, `:AVERage?` | Each point's highest level, lowest level or mean power, in the same format as a trace. The hold is the finished single run, or the count's newest sweeps if they're continuous. It waits until there are enough |
| `HOLD:PREamble?` | Describes the hold that you last fetched: the fields of `TRAC:PRE?` for its first sweep, and then the count |
| `CALCulate:MARKer:MAXimum[:PEAK]` | Puts the marker on the highest point, and begins a search |
| `CALCulate:MARKer:MAXimum:NEXT`, `:LEFT`, `:RIGHt` | Steps to the highest or the nearest peak that the search hasn't visited. With none left, or if the step fails for another reason, the marker turns off |
| `CALCulate:MARKer:Y?` | The source's newest level at the marker |
| `CALCulate:MARKer:SET:RLEVel` | Sets the reference level to what `CALC:MARK:Y?` would give, if that's in range |
| `CALCulate:PEAKs?` | The number of peaks, and then each one's frequency and level, highest first |
| `MEASure:DISTortion?` | Sweeps twice, the second time with 10 dB more attenuation. Gives the number of peaks, and then each one's frequency, level, drop in dB, and `REAL`, `DISTORTION` or `UNSURE` |

A query that has no answer replies `9.91E37`, SCPI's "not a number", and queues an error. NOTES.md has the finer rules.

## How the settings are linked

Three settings can be left on automatic, and then follow the others. One that you've set stays fixed. Nothing follows the attenuation, and the span has no automatic mode.

- An automatic **filter** is the narrowest that's at least a hundredth of the span, up to 3 MHz. It's wider if a fixed sweep time needs that.
- An automatic **sweep time** is 2.5 × span / width², within its range. Anything faster is uncalibrated.
- An automatic **attenuation** is the least of 10, 15, 20 dB and so on that keeps the distortion of signals at the reference level down in the noise. A narrower filter has less noise, and so gets more.

## Holding many sweeps

One sweep often misses the pulsed signal, or shows it as several peaks. The instrument can keep each point's highest, lowest and average level over a run of sweeps, and search those. That's called a hold. This carries on from the script above:

```python
send("*RST;INIT:CONT OFF;FREQ:CENT 1090 MHz;SPAN 10 MHz;BAND 1 MHz;SWE:TIME 0.2")
send("SWE:COUN 7;CALC:MARK:PEAK:THR -60;INIT;*WAI")
print(ask("CALC:PEAK?").split(",")[0])  # The last sweep has about ten peaks.

send("CALC:SOUR MAX")
print(ask("CALC:PEAK?"))  # The maximum has one, at about 1090 MHz and -30 dBm.
```

**Sweeps that are in step with a pulse can all miss it.** If the sweep time is a multiple of the pulse's period, such as 7 ms or 0.21 s for this one, every sweep reaches a point at the same moment in that period, so more sweeps don't help. A simple fraction, such as 3.5 ms, is nearly as bad. If you don't know the period, try several sweep times.

## Moving the reference level

To give a plot a sensible top, find a peak and set the reference level to it. That costs no script a single run that has finished:

```python
send("*RST;INIT:CONT OFF;FREQ:CENT 100 MHz;SPAN 10 MHz;INIT")
send("CALC:MARK:MAX;SET:RLEV")
print(ask("DISP:TRAC:Y:RLEV?"))  # -10
print(len(ask("TRAC?").split(",")))  # 1001, from the same sweep
```

An automatic attenuation follows the reference level, and the next run uses it. The finished run keeps the old one, as its preambles show. **A run that's under way begins again if the attenuation moves,** and continuous sweeps are always under way. To keep those, fix the attenuation first.

## The signals

The built-in signals are steady at 100 and 101 MHz (-10 dBm) and at 103 MHz (-55 dBm), drifting between 433 and 435 MHz (-40 dBm), and pulsed at 1090 MHz (-30 dBm, for 1 ms in 7). To use your own, write them in a file called a scene, and start the server with `--scene FILE`. A scene has up to 32 signals, in whole hertz and from -200 to 10 dBm:

```json
{"signals": [
  {"hertz": 2400000000, "dbm": -20},
  {"hertz": 868000000, "dbm": -45.5, "drift": {"to_hertz": 869000000, "ms": 5000}},
  {"hertz": 1030000000, "dbm": 0, "pulse": {"on_ms": 0.1, "off_ms": 4}}
]}
```

A drift takes `ms` each way, and repeats.

A signal may both drift and pulse. During one point of a sweep, it then counts from the lowest to the highest frequency at which it's on, and so do its false signals. **If a point covers several pulses, the gaps between their frequencies are filled in.** To see those gaps, sweep so fast that a point covers at most one pulse, and take the maximum of many sweeps.

Each point of a trace covers the frequencies that are nearest to it. Noise apart, it shows the most power that the filter passes at any one tuning among them, to within 0.05 dB. So a wide span shows steady signals as high as a narrow one does with the same filter, if both are calibrated.

## Several scripts at once

All scripts share the run and the settings that shape it. Each has its own error queue, data format, preambles, source, marker, excursion and threshold. `*RST` resets what's shared and what's the sender's own, apart from its errors.

**A run that ends answers everyone who was waiting for it,** whatever another script does next. A change before the end restarts the run, and the wait goes on. The exception is for a heavy scene, which is one of more than five signals. There, a hold that takes over three seconds to work out is given up if it's discarded.

**A script that has gone can't spoil the next one.** A killed client can look like one that has only closed its sending side, as netcat does, so both are treated alike. If another script changes the shared settings or the run while such a client is waiting, none of its later commands may change them. It's cut off at the first that would: it gets the replies so far, and its connection is closed. Otherwise its commands all run, even if it was killed. So to be sure that yours do, keep the connection open until the last reply.

The server can only go by a close that has reached it. It sees none if the client's machine is unplugged, or while the close is stuck behind more commands than the network's buffers can take.

## What's proved, and what's only tested

The compiler has checked what's *proved* for every possible input. What's *only tested* has been tried on examples and on generated cases. To run both kinds of check, use `stet prove --thorough` and `stet test --thorough --scripts`.

The numbers below are those of the fourteen rules in NOTES.md.

1. **A setting that you fixed stays fixed.**
   - This is proved for the settings that shape a sweep, the count and the reference level. A value that's accepted reads back as it was set, and the other settings stay fixed or automatic as they were. The center and span do move with the start and stop, and the other way round.
   - It's proved that a value in range is accepted, unless it's a lone start or stop that would put the span or the center out of range. Then nothing changes.
   - It's proved that only `*RST` and the commands that set them change these settings.
   - Which starts and stops on a line are paired is only tested. So are the sweep mode, the data format, the source and the marker's settings.
2. **A sweep is marked uncalibrated exactly when it's too fast for its filter.**
   - This is proved. So is that it never happens with an automatic filter, nor with an automatic sweep time unless even 4000 s is too fast.
   - It's only tested that a calibrated sweep reads true, and an uncalibrated one low and wide.
3. **A trace comes from one complete sweep under one set of settings.**
   - This is proved, whatever other scripts do meanwhile. Only the reference level may have moved during the sweep, and only if the attenuation didn't follow.
   - It's only tested that this is the newest sweep.
4. **Stepping through the peaks visits each of them once.**
   - It's proved that a search or a list finds all the peaks and nothing else, and that any two have a dip between them. A list has each once, highest first.
   - It's proved that once a search has begun, each step goes to the unvisited peak that was asked for: the highest (the leftmost, in a tie), or the nearest on the left or right. The marker only turns off when there's none. It never stops twice on one peak, even the one where it began.
   - It's proved that no step leaves the marker where it was, and that only `CALC:MARK:MAX`, `CALC:MARK:X` and `*RST` end a search.
   - It's only tested that `CALC:MARK:MAX`, or the first step after `CALC:MARK:X`, begins the search and stops in the right place. So is `CALC:MARK:Y?`, and that a drifting signal which the sweep crosses once makes one peak.
5. **The distortion check tells real signals from distortion, and leaves your settings alone.**
   - It's proved that the check changes nothing, and that its second sweep has the first one's settings with 10 dB more attenuation. It's also proved to judge every peak by the limits in NOTES.md.
   - It's only tested that those limits really do tell the two apart.
6. **A point shows the most power that the filter saw.** This is only tested, by comparing generated scenes and settings with a slow, separate model. The model takes the mixer's false signals from the program, and those have tests of their own.
7. **Adding a signal never lowers a point by more than 0.05 dB.** This is only tested, on generated scenes.
8. **A hold comes from exactly its count of sweeps, in a row.**
   - It's proved that a hold is the whole single run, or the newest continuous sweeps, all complete and under one set of settings, as in rule 3.
   - It's proved that the maximum and the minimum are exactly those of the hold's traces, and that the average counts each trace's power once.
   - That no sweep is skipped or counted twice is checked on every call, and the proofs rely on that check.
   - It's only tested that the hold's traces are the ones that `TRAC?` shows, that each `HOLD` query picks the right one of the three, and that the average is within 0.002 dB. So is the work on a hold: its speed, and when it's shared, kept or stopped.
9. **In a hold, the minimum ≤ the average ≤ the maximum.** This is checked on every call. It's proved that a hold of one sweep equals its trace.
10. **`CALC:MARK:SET:RLEV` sets the reference level to the marker's level.**
    - It's proved that it sets the level which it read, and only refuses one that's outside -130 to 20 dBm. If it queues an error, it changes nothing else.
    - It's only tested that it reads, waits and fails as `CALC:MARK:Y?` does.
11. **Setting the reference level never moves a marker or ends a search.** This is proved, for both ways of setting it.
12. **A script that has gone never changes the instrument under one that took over.** It's proved that every command which changes the instrument goes through the check for such a script. It's only tested that the check stops the right commands, and no others.
13. **A sweep that ends undisturbed answers every script that was waiting for it.**
    - It's proved that a waiting command keeps its sweep, run or hold once that has had its time, however late the command looks and whatever changes next. A change before the end takes effect.
    - It's only tested that each waiting command is told of each change and answered from what it kept, and that the work on a discarded hold goes on.
14. **A preamble gives the settings under which its trace or hold was swept.** It's proved that a fetch records the very sweep or hold that it sent, with the settings that were in force from its start to its end. Fetching a hold leaves `TRAC:PRE?` alone, and fetching a trace leaves `HOLD:PRE?` alone. Writing out the preamble is only tested.

**Two more things are proved:**
- The automatic filter, sweep time and attenuation follow the three rules under "How the settings are linked". The figures for each filter's noise, on which the attenuation's rule relies, are only tested. So is that the distortion then vanishes from a trace.
- Moving the reference level keeps the finished sweeps and the hold, and makes nobody wait longer, unless the attenuation follows it during a run. Any other change to the settings in rule 1 discards the finished sweeps. No change to them begins a run if none is under way.

**All of the proofs rely on some things that are only tested:**
- Commands and scenes are read correctly, each command reaches the right rule, and replies are written correctly.
- Each change is stored in the instrument that all scripts share, and its clock keeps time.
- Searches, lists and the distortion check are given the right levels, and the script's own excursion and threshold.
- A command waits for as long as it should and then answers, and a connection keeps to its limits. One of those, the minute of work on a hold for a client that has closed its sending side, is tested by hand with slow/half_closed.py.

It isn't proved that nothing panics. Indexes, arithmetic and ranges that the compiler couldn't prove are checked at run time. If one of the checks in rules 8 and 9 failed, that script's connection would be closed.
