import cli
import exec
import io
import extra/tui
import ./controls { default_pan_key }
import ./relay { Config }
import ./session

type SettleTime = Duration where 10ms <= it <= 1m, "must be from 10ms to 1m"

// Runs a full-size terminal form, and shows the part that matters on a small screen.
data Options {
  columns: tui.Dimension = 132,  // the width of the form's window
  rows: tui.Dimension = 43,      // the height of the form's window
  settle: SettleTime = 150ms,    // how long the cursor has to rest before the view follows it
  // the key that starts panning, and then reads the form back
  pan_key: tui.Keystroke = default_pan_key,
  program: cli.Setting,  // the form
  arguments: cli.Rest,   // its own arguments
}

Options is cli.Cli { program as "PROGRAM", arguments as "ARGUMENT" }

// As with env and timeout, codes from 125 to 127 are ours, and the rest are the form's.
const relay_failed = 125
const not_runnable = 126
const not_found = 127

fn main() -> u8 {
  options = cli.read<Options>("bigform") catch e { return cli.report(e) }
  command = exec.any_program(options.program.setting(), options.arguments.texts())
  config = Config {
    columns: options.columns,
    rows: options.rows,
    settle_time: options.settle,
    pan_key: options.pan_key,
  }

  ending = session.run(command, config) catch e { return io.report(relay_failed, "bigform: {e}") }
  match ending {
    :form_ended(status) => exit_code(status, options.program.setting())
    :signaled(signal) => signal.exit_code()
    :hung_up => io.report(relay_failed, "bigform: lost the terminal")
  }
}

fn exit_code(status: exec.ExitStatus, program: Str) -> u8 {
  match status {
    :exited(code) => u8(code)
    :killed(signal) => u8(128 + signal)
    :failed(:missing) => io.report(not_found, "bigform: {program}: not found")
    :failed(reason) => io.report(not_runnable, "bigform: {program}: {reason}")
    :not_runnable => io.report(not_runnable, "bigform: {program}: not a program")
    :timed_out | :needs_terminal | :too_large | :canceled =>
      io.report(relay_failed, "bigform: {program} was stopped: {status}")
  }
}
