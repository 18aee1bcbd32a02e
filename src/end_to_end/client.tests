// What the tests in this folder share. They run the real main on a simulated network and clock, so
// a wait takes no time and a race can be repeated.
import net
import server/scenarios { wait, write_bytes }
import /src/main

// ## Starting the server

// The server has its built-in signals.
pub fn with_server(scenario: fn()) { run_server([], [], scenario) }

// Each signal is written as it would be in a scene file.
pub fn with_scene(signals: [Text], scenario: fn()) {
  text = `{"signals": [` + signals.join(",") + "]}"
  run_server(["--scene", "scene.json"], [("scene.json", text)], scenario)
}

// Each signal is steady, and is given as its frequency in kHz and its level in dBm.
pub fn with_signals(signals: [(Int, F64)], scenario: fn()) {
  entries = signals.map(((khz, dbm)) => `{"hertz": ` + "{khz * 1000}, " + `"dbm": ` + "{dbm}}")
  with_scene(entries, scenario)
}

fn run_server(options: [Str], files: [(Str, [u8])], scenario: fn()) {
  var settings: List<Str> = ["--listen", "127.0.0.1:8090"]
  settings.extend(options)
  scenarios.run(main.main, settings: settings, files: files, scenario)
}

// ## Talking to it

// Sends a line on the named connection, which stays open. Returns the line that arrives within a
// second, or "" if none does.
pub fn ask(connection: Str, line: Str) -> Text {
  reply = write_bytes(connection, "{line}\n", 1s).bytes().utf8_lossy()
  expect reply.is_empty() or reply.ends_with("\n")
  reply.trim_suffix("\n")
}

// Returns the code of the connection's oldest error.
pub fn next_error(connection: Str) -> Int? { ask(connection, "SYST:ERR?").cut(',').0.to_int() }

// Steps the connection's marker, and returns its frequency.
pub fn step(connection: Str, direction: Str) -> Text {
  ask(connection, "CALC:MARK:MAX:{direction};:CALC:MARK:X?")
}

// Sends the text on a new connection, and closes the sending side after the delay, as netcat does.
// Returns all that comes back, once the server has closed the connection.
pub fn send_and_close(text: Str, delay: Duration = 0s) -> Text {
  client = net.connect("127.0.0.1", scenarios.port)
  client.add(text.bytes)
  wait(delay)
  Net.shutdown(client)
  var reply = List<u8>()
  while client.next() is some(bytes) { reply.extend(bytes) }
  reply.utf8_lossy()
}

// ## Replies

pub const no_error = `0,"No error"`
pub const identity = "Simulated,Swept Spectrum Analyzer,0,1.0"
pub const not_a_number = "9.91E37"

pub fn numbers(reply: Str) -> List<F64> {
  reply.split(',').map(field => field.to_float() else panic("not a number: {field}"))
}

pub fn expect_level(reply: Str, dbm: F64) { expect numbers(reply)[0].is_near(dbm, 0.05) }

// ## Commands

pub const single = "*RST;INIT:CONT OFF"
pub const to_marker = "CALC:MARK:SET:RLEV"
pub const ask_linked = "BAND?;:SWE:TIME?;:POW:ATT?"
pub const ask_reference = "DISP:TRAC:Y:RLEV?"

// The first of the built-in signals is at point 50.
pub const around_tone = "FREQ:CENT 100 MHz;SPAN 1 MHz;SWE:POIN 101"

pub const around_pulse = "FREQ:CENT 1090 MHz;SPAN 10 MHz"
pub const three_tones = "FREQ:CENT 100 MHz;SPAN 10 MHz"

// This shows the real signals at 100, 101 and 103 MHz, and false ones at 99 and 102.
pub const overdriven = "FREQ:CENT 100 MHz;SPAN 10 MHz;POW:ATT 0"

// Each kind of command that waits, for a script whose marker is at 100 MHz.
pub table Waiting | command: Str {
  wai             | "*WAI"
  opc             | "*OPC?"
  trace           | "TRAC?"
  hold            | "HOLD:AVER?"
  search          | "CALC:MARK:MAX"
  step            | "CALC:MARK:MAX:NEXT"
  reading         | "CALC:MARK:Y?"
  peaks           | "CALC:PEAK?"
  distortion      | "MEAS:DIST?"
}

// Each way to change what's shared. Either command makes a change, even after the other.
pub table Meddling | one: Str                | another: Str {
  center           | "FREQ:CENT 100.1 MHz"   | "FREQ:CENT 100.2 MHz"
  edges            | "FREQ:STAR 98 MHz"      | "FREQ:STAR 97 MHz;STOP 104 MHz"
  points           | "SWE:POIN 102"          | "SWE:POIN 103"
  count            | "SWE:COUN 2"            | "SWE:COUN 3"
  linked           | "SWE:TIME 0.6"          | "BAND 100 kHz"
  automatic        | "POW:ATT:AUTO OFF"      | "BAND:AUTO OFF"
  reference        | "DISP:TRAC:Y:RLEV -0.1" | "DISP:TRAC:Y:RLEV -0.2"
  from_marker      | "DISP:TRAC:Y:RLEV -50"  | "CALC:MARK:X 100 MHz;SET:RLEV"
  mode             | "INIT:CONT ON;CONT OFF" | "INIT:CONT ON;CONT OFF"
  initiate         | "INIT"                  | "INIT"
  abort            | "ABOR;INIT"             | "ABOR;INIT"
  reset            | "*RST"                  | "*RST"
}
