import ./helpers { setup_with }
import ./hold { Tally }
import ./trace { Trace }

fn hold_begun_at(started: Duration) -> Frozen<Hold> {
  first = Sweep { setup: setup_with([:points(101)]), started }
  var tally = Tally(first)
  tally.add(Trace { sweep: first, levels: List.filled(101, -50) })
  Frozen.of(tally.finish())
}

test "the hold that was last swept is kept, in whatever order the work ends" (starts: List<u8>) {
  var cache = HoldCache(), latest: u8 = 0
  for start in starts {
    cache.keep(hold_begun_at(Int(start) * 1s))
    latest = max(latest, start)
    expect cache.kept().map(held => held.first.started.seconds())
      == if start == latest { [Int(start)] } else { [Int(latest), Int(start)] }
  }
}
