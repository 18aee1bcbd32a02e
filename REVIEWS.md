# Reviews

## 2027-01-09, at 85cb2cc

**I found no bug.** I tried these on the built server:
- The README's scripts, about 55 odd lines (huge exponents, stray colons, other encodings), lines at the size limit, and 17 odd scene files.
- 150 random steady scenes against a model of my own, for levels, products, the mark, searches and the distortion check. The worst level was 0.005 dB out.
- Six scripts fighting over the settings, the sweep mode and the reference level. All 1,435 traces and holds fitted their preambles.
- 900 clients at once, 300,000 lines sent ahead, 600 holds in turn from two scripts, 200 restarts during work on a hold, and clients that left or half closed.
- 32 signals at 10,001 points. The slowest trace took 1.1 s, and a hold of 200 such sweeps took 54 s.

### For the owner to decide
The notes allow most of these, but each could hurt a user. The worst is first.

1. **A signal that both drifts and pulses shows at frequencies where it's never on.** This one is only on from 100 to 110 MHz:

       {"signals": [{"hertz": 100000000, "dbm": -30, "drift": {"to_hertz": 200000000, "ms": 1}, "pulse": {"on_ms": 0.1, "off_ms": 1.9}}]}

   `INIT:CONT OFF;FREQ:STAR 50 MHz;STOP 250 MHz;SWE:TIME 3;INIT;CALC:MARK:X 180 MHz;Y?` gives -29.998, and the whole of 100 to 200 MHz is as high. The maximum of 1000 sweeps of 1.01 ms shows only 99 to 111 MHz, with noise (-62.8) at 180 MHz. Both are calibrated. Rule 6 in NOTES.md calls for noise there, but its rule for pulses and drifts can be read as allowing this. Should a drift count only while the pulse is on?
2. **On the default settings, the reference level still costs the sweeps.** This is the open question in NOTES.md. After a finished single run, the ticket's own `DISP:TRAC:Y:RLEV -10;TRAC?` gives -230, and so does `CALC:MARK:MAX;SET:RLEV;TRAC?`. Sent by another script 1 s into a run of 2 s, the same level made it take 3 s. The scripts that the ticket describes are only helped if they fix the attenuation first.
3. **`CALC:MARK:SET:RLEV` can take the noise for the peak that was just found.** After `*RST;FREQ:CENT 1090 MHz;SPAN 10 MHz`, I repeated `CALC:MARK:MAX;Y?` until it read -30, and sent the command 10 ms later. In all 16 tries the reference level went below -40 dBm, often to about -89, with no error, and the automatic attenuation fell to 10 dB for every script. It follows from the settled rule that the marker reads the newest sweep, but it now changes shared settings.
4. **The two seconds for a hold don't allow for other scripts.** While sweeps are continuous, scripts that ask a few milliseconds apart get different holds, and so share no work. After `*RST;SWE:COUN 1000`, on 4 cores, `HOLD:MAX?` from 8 scripts took 2.3 s in all, and from 20 took 6.8 s. One hold alone takes 0.4 s. Is the limit meant for one script at a time?
5. **Moving up the band start first leaves the wrong sweep.** After `FREQ:CENT 1 GHz;SPAN 1 MHz`, the usual `FREQ:STAR 2 GHz;STOP 2.1 GHz` sweeps from 999.5 MHz to 2.1 GHz, and only the error queue (-221) says so. NOTES.md says to set the stop first, but the README doesn't.

I also tried these gaps, which the notes already give as rules, and they're as described. A real -68 dBm signal under a -60 dBm product is reported as `DISTORTION`. One pulsed signal can be listed as ten peaks. After 20 clients had each left a long line of marker readings on the largest scene, another's trace took 3.3 s and not 1.1 s. A client that has closed its sending side is cut off after a minute's wait, and loses the earlier replies of that line too.
