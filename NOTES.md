# Notes

## Open questions
- **May the distortion check run while the attenuation is fixed by hand?** The spec says that the check changes the attenuation, and that a fixed setting is never changed automatically. Fixing it low is the usual way to overdrive the instrument, so the check runs. It takes two sweeps of its own, which nobody can fetch, and never writes a setting.
- **What is the attenuation linked to?** The spec doesn't say how. On automatic it follows the filter, and so the span and the sweep time, and also a reference level, which is the strongest signal that the user expects. Nothing follows the attenuation, and the span has no automatic mode.

## Rules that must always hold
1. A setting that I fixed stays as I set it, until someone sets it again, puts it back on automatic or resets the instrument.
2. A sweep is marked uncalibrated exactly when it's too fast for its filter, and the automatic settings never cause that if they could avoid it.
3. A trace that I fetch comes from one complete sweep under one set of settings, whatever other scripts do meanwhile.
4. Stepping through peaks never takes me to the same one twice, and misses none.
5. The distortion check never calls a real signal distortion, or distortion a real signal, and it leaves my settings alone.
