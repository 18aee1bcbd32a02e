# Reviews

## 2027-01-09, at 85cb2cc

**I found no bug.** I tried these on the built server:
- The README's scripts, about 55 odd lines (huge exponents, stray colons, other encodings), lines at the size limit, and 17 odd scene files.
- 150 random steady scenes against a model of my own, for levels, products, the mark, searches and the distortion check. The worst level was 0.005 dB out.
- Six scripts fighting over the settings, the sweep mode and the reference level. All 1,435 traces and holds fitted their preambles.
- 900 clients at once, 300,000 lines sent ahead, 600 holds in turn from two scripts, 200 restarts during work on a hold, and clients that left or half closed.
- 32 signals at 10,001 points. The slowest trace took 1.1 s, and a hold of 200 such sweeps took 54 s.

### For the owner to decide
The notes allow most of these, but each could hurt a user. The worst is first.

1. **A signal that both drifts and pulses shows at frequencies where it's never on.** This one is only on from 100 to 110 MHz:

       {"signals": [{"hertz": 100000000, "dbm": -30, "drift": {"to_hertz": 200000000, "ms": 1}, "pulse": {"on_ms": 0.1, "off_ms": 1.9}}]}

   `INIT:CONT OFF;FREQ:STAR 50 MHz;STOP 250 MHz;SWE:TIME 3;INIT;CALC:MARK:X 180 MHz;Y?` gives -29.998, and the whole of 100 to 200 MHz is as high. The maximum of 1000 sweeps of 1.01 ms shows only 99 to 111 MHz, with noise (-62.8) at 180 MHz. Both are calibrated. Rule 6 in NOTES.md calls for noise there, but its rule for pulses and drifts can be read as allowing this. Should a drift count only while the pulse is on?
2. **On the default settings, the reference level still costs the sweeps.** This is the open question in NOTES.md. After a finished single run, the ticket's own `DISP:TRAC:Y:RLEV -10;TRAC?` gives -230, and so does `CALC:MARK:MAX;SET:RLEV;TRAC?`. Sent by another script 1 s into a run of 2 s, the same level made it take 3 s. The scripts that the ticket describes are only helped if they fix the attenuation first.
3. **`CALC:MARK:SET:RLEV` can take the noise for the peak that was just found.** After `*RST;FREQ:CENT 1090 MHz;SPAN 10 MHz`, I repeated `CALC:MARK:MAX;Y?` until it read -30, and sent the command 10 ms later. In all 16 tries the reference level went below -40 dBm, often to about -89, with no error, and the automatic attenuation fell to 10 dB for every script. It follows from the settled rule that the marker reads the newest sweep, but it now changes shared settings.
4. **The two seconds for a hold don't allow for other scripts.** While sweeps are continuous, scripts that ask a few milliseconds apart get different holds, and so share no work. After `*RST;SWE:COUN 1000`, on 4 cores, `HOLD:MAX?` from 8 scripts took 2.3 s in all, and from 20 took 6.8 s. One hold alone takes 0.4 s. Is the limit meant for one script at a time?
5. **Moving up the band start first leaves the wrong sweep.** After `FREQ:CENT 1 GHz;SPAN 1 MHz`, the usual `FREQ:STAR 2 GHz;STOP 2.1 GHz` sweeps from 999.5 MHz to 2.1 GHz, and only the error queue (-221) says so. NOTES.md says to set the stop first, but the README doesn't.

I also tried these gaps, which the notes already give as rules, and they're as described. A real -68 dBm signal under a -60 dBm product is reported as `DISTORTION`. One pulsed signal can be listed as ten peaks. After 20 clients had each left a long line of marker readings on the largest scene, another's trace took 3.3 s and not 1.1 s. A client that has closed its sending side is cut off after a minute's wait, and loses the earlier replies of that line too.

## 2027-01-09, second review, at 8ecd000

**I found one bug.** I looked where the first review didn't, on the built server:
- Two scripts that wait for the same run, in either order, while one of them goes on to another command.
- 225 random scenes with drifts and pulses against a model of my own, for all three holds, and a search of each hold against its list of peaks. The worst level was 0.004 dB outside the noise's range.
- 20,000 random lines of values at and past their limits, a line sent a byte at a time, 4 MB sent during a wait, and a reply sent back as a command.
- 36 more scene files, with tiny and huge times, repeated keys, or cut short. Each either ran, or was refused with a reason.
- A second server on the same port, a server paused during a run, and a restart during work on a hold.
- Holds of 1000 sweeps of the built-in signals under eight setups. The slowest took 1 s.
- The largest scenes with sweeps of up to 4000 s, on a copy whose clock ran fast. The slowest trace took 1.4 s.

### The bug: a waiting script misses the end of a run, if another script acts on it first
On the built-in signals, script A queues a hundred single runs, sending all of these lines before it reads any reply:

    *RST;INIT:CONT OFF;SWE:TIME 0.1
    INIT;*OPC?
    INIT;*OPC?
    (and so on, 100 times)

After 0.25 s, script B sends `*OPC?`.
- **The right answer** is `1` about 0.05 s later, when the run that's under way ends. The README says that `*OPC?` "waits for a single run to end". Nothing interrupts any of these runs, and A is told that each has ended.
- **The program** kept B waiting for 9.8 s, until A had no more to do. 98 runs ended meanwhile. `*WAI`, `TRAC?` and `CALC:MARK:MAX` did the same, in every try, with no error. So a long batch shuts B out for as long as it lasts. If A reads each reply before it sends its next line, B is answered on time.

B can also lose the trace that it was waiting for. A sends `*RST;INIT:CONT OFF;SWE:TIME 0.5;INIT;*WAI;FREQ:CENT 1 GHz`, and B sends `TRAC?` 0.1 s later.
- **The right answer** is that sweep's trace. B asked while it was under way, and it ran to its end with no change. NOTES.md has -230 for a fetch after a change, but this fetch came 0.4 s before it.
- **The program** gave `9.91E37` and -230 in all 20 tries. When B's `TRAC?` came just before A's `*WAI;FREQ:CENT 1 GHz`, and not after it, B got the trace in all 10.

### For the owner to decide
The first review's five questions still stand. These two are new.

1. **A script that has been killed can spoil the next one's measurement, with no error.** A sends `*RST;INIT:CONT OFF;SWE:TIME 30;INIT;*WAI;*RST`, and closes its connection after 0.5 s. Half a second later, B connects and sends `*RST;INIT:CONT OFF;FREQ:CENT 100 MHz;SPAN 10 MHz;SWE:TIME 0.2;INIT;*OPC?`, and then `TRAC?;TRAC:PRE?`. In all 5 tries, B got a trace of 0 to 3 GHz, since A's last `*RST` was still carried out. NOTES.md allows this, but it's what stopping a script and running it again does, and the engineer believes that no other script is there. Should a closed client's remaining commands be dropped once another script has changed the settings?
2. **`*OPC?` goes on waiting after sweeps have become continuous.** A sends `*RST;INIT:CONT OFF;SWE:TIME 0.5;COUN 6;INIT;*OPC?`. After 2.5 s, B sends `INIT:CONT ON;*OPC?`, and gets its `1` at once. A gets its own at 5.5 s, after six continuous sweeps, though there's no single run left to wait for. An `ABOR` at 4.5 s didn't free it, but put that off to 7.5 s. Should it reply as soon as the single run is given up?
