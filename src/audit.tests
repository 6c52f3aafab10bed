import sim
import system
import tasks
import ./refusal { Refusal }

shared type Recorder { lines: List<Text> = [] }

Recorder is Log {
  forward is_enabled
  fn line(edit self, line: LogLine) { @lines.push("{line}") }
  fn record(edit self, record: system.LogRecord) { @lines.push("{record}") }
}

type Ending = succeeded | refused | stopped

test "an edit that's stopped is logged with its operator, and one that succeeds or fails isn't"
    with Log = Recorder {} {
  sim.allow_panics(1)
  ending = each(Ending.all)
  tasks.isolated(() => log_if_stopped("ann", "set-policy lab", () => {
    with Log = naming("ann") {
      match ending {
        :succeeded => {}
        :refused => fail Refusal.in_use
        :stopped => panic("this stands for any stop")
      }
    }
  })) catch _ {}

  expect Log.lines.count(
    line => line.contains(`command="set-policy lab"`) and line.contains(`operator="ann"`)
  ) == Int(ending is :stopped)
}
