test "a scene is read from JSON" {
  text = `{"signals": [{"hertz": 1500000000, "dbm": -20.5, "drift": {"to_hertz": 7, "ms": 2000},`
    + ` "pulse": {"on_ms": 0.01, "off_ms": 1}}]}`
  expect json.decode<Scene>(text).signals == [
    Signal {
      hertz: 1_500_000_000,
      dbm: -20.5,
      drift: Drift { to_hertz: 7, time: 2s },
      pulse: Pulse { on: 10us, off: 1ms },
    },
  ]
}

test "a signal that's out of range is refused" {
  fields = each(
    `"hertz": 3000000001, "dbm": 0`,
    `"hertz": 1, "dbm": 11`,
    `"hertz": 1, "dbm": 0, "drift": {"to_hertz": 2, "ms": 0}`,
    `"hertz": 1, "dbm": 0, "pulse": {"on_ms": 0, "off_ms": 0}`,
  )
  expect json.try_decode<Scene>(`{"signals": [{` + fields + "}]}") is none
}

test "a scene is heavy if it has more than five signals, which the built-in one doesn't" {
  signal = Signal { hertz: 1, dbm: 0 }
  expect not Scene { signals: List.filled(5, signal) }.is_heavy()
  expect Scene { signals: List.filled(6, signal) }.is_heavy()
  expect not built_in.is_heavy()
}
