# Swept Spectrum Analyzer

A simulated 3 GHz spectrum analyzer for test scripts to talk to. It takes SCPI commands over TCP, and sweeps in real time across steady, drifting and pulsed signals. Overdrive it, and it makes false signals of its own.

    stet build
    tmp/main --listen 127.0.0.1:5025

As on a bench instrument, there's no sign-in: anyone who can connect can change the settings.

## A first script

```python
import socket, struct

analyzer = socket.create_connection(("127.0.0.1", 5025)).makefile("rwb")

def send(line):
    analyzer.write(line.encode() + b"\n")
    analyzer.flush()

def ask(line):
    send(line)
    return analyzer.readline().decode().strip()

send("*RST;FREQ:CENT 100 MHz;SPAN 10 MHz")
print(ask("BAND?;SWE:TIME?;POW:ATT?"))  # 100000;0.0025;25

# Overdrive it, take one sweep, and fetch that.
send("POW:ATT 0;INIT:CONT OFF;INIT;FORM REAL,32;TRAC?")
size = int(analyzer.read(int(analyzer.read(2)[1:])))
levels = struct.unpack(f">{size // 4}f", analyzer.read(size))
analyzer.readline()
print(len(levels), max(levels))  # 1001 -10.0

# There are five peaks.
send("CALC:MARK:MAX")
while (hertz := ask("CALC:MARK:X?")) != "9.91E37":
    print(hertz, ask("CALC:MARK:Y?"))
    send("CALC:MARK:MAX:NEXT")

print(ask("MEAS:DIST?"))  # Those at 99 and 102 MHz are DISTORTION.
```

## Commands

A line holds one or more commands, separated by `;`, and their replies come back as one line. A keyword may be cut to its capitals and written in either case, and what's in brackets may be left out. Numbers are in Hz, seconds, dB and dBm, unless they have a suffix such as `MHz` or `ms`.

Add `?` to a setting to read it.

| Setting | Values | After `*RST` |
|-|-|-|
| `[SENSe:]FREQuency:CENTer`, `:STARt`, `:STOP` | 0 to 3 GHz | the whole band |
| `[SENSe:]FREQuency:SPAN` | 100 Hz to 3 GHz | 3 GHz |
| `[SENSe:]BANDwidth[:RESolution]`, the filter's width | 1, 3, 10, 30 Hz … 3 MHz | automatic |
| `[SENSe:]SWEep:TIME` | 1 ms to 4000 s | automatic |
| `[SENSe:]POWer[:RF]:ATTenuation` | 0 to 70 dB | automatic |
| any of those three, followed by `:AUTO` | `ON`, or `OFF` to fix it where it is | `ON` |
| `DISPlay[:WINDow]:TRACe:Y[:SCALe]:RLEVel`, the reference level | -130 to 20 dBm | 0 |
| `[SENSe:]SWEep:POINts` | 101 to 10001 | 1001 |
| `INITiate:CONTinuous` | `ON`, or `OFF` for single sweeps | `ON` |
| `FORMat[:TRACe][:DATA]` | `ASCii` or `REAL,32` | `ASC` |
| `FORMat:BORDer` | `NORMal` (big-endian) or `SWAPped` | `NORM` |
| `CALCulate:MARKer:X` | a frequency | off |
| `CALCulate:MARKer:PEAK:EXCursion`, the fall on both sides of a peak | 0.001 to 200 dB | 6 |
| `CALCulate:MARKer:PEAK:THReshold`, the lowest peak | -200 to 200 dBm | -200 |

| Command | What it does |
|-|-|
| `*IDN?`, `*RST` | Identifies the instrument, or resets it |
| `SYSTem:ERRor[:NEXT]?`, `*CLS` | Takes the oldest error from the queue, or empties it |
| `INITiate[:IMMediate]`, `ABORt` | Starts a sweep, or gives it up |
| `*OPC?`, `*WAI` | Waits for a single sweep to end. `*OPC?` then replies `1` |
| `[SENSe:]SWEep:UNCalibrated?` | `1` if the sweep is too fast for the filter, which shows signals low and wide |
| `TRACe[:DATA]? [TRACE1]` | The newest complete sweep in dBm, as text or an IEEE 488.2 block. It waits if the first is under way |
| `TRACe:PREamble?` | Describes the trace that you last fetched: start, stop, points, filter width, sweep time, attenuation, uncalibrated, and when it began, in seconds since the server started |
| `CALCulate:MARKer:MAXimum[:PEAK]` | Puts the marker on the highest point, and begins a search |
| `CALCulate:MARKer:MAXimum:NEXT`, `:LEFT`, `:RIGHt` | Steps to the highest or the nearest peak that the search hasn't visited. With none left, the marker turns off |
| `CALCulate:MARKer:Y?` | The newest sweep's level at the marker |
| `CALCulate:PEAKs?` | The number of peaks, and then each one's frequency and level, highest first |
| `MEASure:DISTortion?` | Sweeps twice, the second time with 10 dB more attenuation. Gives the number of peaks, and then each one's frequency, level, drop in dB, and `REAL`, `DISTORTION` or `UNSURE` |

A query that has no answer replies `9.91E37`, SCPI's "not a number", and queues an error. NOTES.md has the finer rules.

## How the settings are linked

- An automatic **filter** is the narrowest that's at least a hundredth of the span, up to 3 MHz. It's wider if a fixed sweep time needs that.
- An automatic **sweep time** is 2.5 × span / width², within its range. Anything faster is uncalibrated.
- An automatic **attenuation** keeps the distortion of signals at the reference level down in the noise. A narrower filter has less noise, and so gets more. It's at least 10 dB, in steps of 5.

## The signals

The built-in ones are steady at 100 and 101 MHz (-10 dBm) and at 103 MHz (-55 dBm), drifting between 433 and 435 MHz (-40 dBm), and pulsed at 1090 MHz (-30 dBm, for 1 ms in 7). For up to 32 of your own, in whole hertz and from -200 to 10 dBm, add `--scene FILE`:

```json
{"signals": [
  {"hertz": 2400000000, "dbm": -20},
  {"hertz": 868000000, "dbm": -45.5, "drift": {"to_hertz": 869000000, "ms": 5000}},
  {"hertz": 1030000000, "dbm": 0, "pulse": {"on_ms": 0.1, "off_ms": 4}}
]}
```

A drift takes `ms` each way, and repeats.

Each point of a trace covers the frequencies that are nearest to it. Noise apart, it shows the most power that the filter passes at any one tuning among them, to within 0.05 dB. So a wide span shows steady signals as high as a narrow one does with the same filter, if both are calibrated.

## What's proved, and what's only tested

1. **Fixed settings.** It's proved that an accepted setting reads back as it was set, and that a change leaves every other fixed setting alone. Starting and stopping sweeps changes none.
2. **Calibration.** It's proved that a sweep counts as uncalibrated exactly when it's too fast for its filter. That never happens with an automatic filter, nor with an automatic sweep time unless 4000 s is too fast.
3. **Traces.** It's proved that the sweep which the instrument offers has run to its end with no change of settings, and that its trace has a level for each point. The levels, their encoding, and fetching while other scripts change things are only tested. The levels are compared with a slow scan of each point's slice, on generated scenes.
4. **Peaks.** It's proved that a search finds exactly the peaks, never returns to one, and only runs out when none is left in that direction. Any two peaks have a dip between them, and different frequencies. The order of the steps, and the marker that takes them, are only tested.
5. **The distortion check.** It's proved that it makes no change to the instrument, and that its second sweep differs from its first only by 10 dB of attenuation. Its verdicts are only tested, on generated scenes too.

Reading commands and scenes, and that each command reaches the right rule and reports its answer, are only tested.
