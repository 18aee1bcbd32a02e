// Scripts that wait for the same run.
import tasks
import server/scenarios { wait, write_bytes, write_bytes_until }
import /src/commands
import ./client {
  Meddling, Waiting, ask, next_error, no_error, not_a_number, numbers, send_and_close, single,
  three_tones, with_server,
}

with scenarios

test "a script doesn't wait for the whole of another's batch of runs" {
  with_server(() => {
    batch = "{single};SWE:TIME 0.1\n{"INIT;*OPC?\n".repeat(100)}"
    _ = tasks.all(
      () => send_and_close(batch, 11s),
      () => {
        wait(250ms)
        for line in ["*OPC?", "TRAC?", "HOLD:MAX?", "CALC:MARK:MAX;Y?"] {
          reply =
            write_bytes_until("b", "{line}\n", 300ms, so_far => so_far.bytes().ends_with("\n"))
          expect reply.bytes().ends_with("\n")
        }

        expect next_error("b") == 0
      },
    )
  })
}

test "a script gets the sweep that it waited for, though another then retunes" {
  with_server(() => {
    _ = write_bytes("a", "{single};SWE:TIME 0.5;INIT;*WAI;FREQ:CENT 1 GHz\n", 100ms)
    reply = ask("b", each("TRAC?;TRAC:PRE?", "HOLD:MAX?;PRE?"))
    [levels, preamble] = reply.split(';').list() else panic("two replies")
    expect numbers(levels).size == 1001 and preamble.starts_with("0,3000000000,1001,")
    expect next_error("b") == 0
    expect ask("b", "TRAC?") == not_a_number
    expect next_error("b") == -230
  })
}

type FewSweeps = Int where 1 <= it <= 3
type Meddlings = List<Meddling> where 1 <= it.size <= 3

test "a run that ends undisturbed answers a waiting script, whatever another does next" (
  waiting: Waiting,
  source: commands.Source,
  count: FewSweeps,
  waits_first: Bool,
  afterward: Meddlings,
) {
  with_server(() => {
    _ = ask("b", "CALC:SOUR {source.name};MARK:X 100 MHz;PEAK:THR -30")
    _ = write_bytes("a", "{single};{three_tones};SWE:TIME 1;COUN {count};INIT\n", 10ms)
    lines = [
      ("b", "{waiting.command};CALC:MARK:X?;SYST:ERR?\n"),
      ("a", "*WAI;{afterward.map(meddling => meddling.one).join(";")}\n"),
    ]
    for (name, line) in if waits_first { lines } else { [lines[1], lines[0]] } {
      _ = write_bytes(name, line, 10ms)
    }

    // The distortion check has two sweeps of its own.
    wait(if waiting is :distortion { 2s } else { count * 1s })
    reply = write_bytes("b", "", 10ms).bytes().utf8_lossy()
    marker = if waiting is :step { "101000000" } else { "100000000" }
    answer = reply.strip_suffix("{marker};{no_error}\n") else panic("got {reply}")
    match waiting {
      :wai | :search | :step => expect answer == ""
      :opc => expect answer == "1;"
      :reading => expect answer == "-10;"
      :peaks => expect answer == "2,100000000,-10,101000000,-10;"
      :distortion => expect answer.count("REAL") == 2
      :trace | :hold => {
        expect numbers(answer.trim_suffix(";"))[500] == -10.0
        preamble = ask("b", if waiting is :trace { "TRAC:PRE?" } else { "HOLD:PRE?" })
        expect preamble.starts_with("95000000,105000000,1001,100000,1,25,0,1.")
      }
    }
  })
}
