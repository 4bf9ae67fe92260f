import exec { Script }
import server/scenarios { HostProcess, becomes_true, run_command, start_command }
import ./helpers { at, crate_form }

fn shows(app: HostProcess, text: Str) -> Bool {
  becomes_true(1s, () => {
    var pane = tui.Pane.new(80, 24, 0)
    _ = pane.push(app.terminal_output())
    pane.frame(0).text().contains(text)
  })
}

test "shows the form, sends it keys and exits as it does" with scenarios {
  scenarios.run(main, autostart: false, () => {
    Exec.register("form", Script {
      code: 7,
      steps: [
        :stdout("{crate_form()}{at(4, 31)}"),
        :read_until("12"),
        :stdout("12"),
        :read_until("q"),
      ],
    })

    app = start_command("form --rows 3", has_terminal: true)
    expect shows(app, "[4471  ]")
    app.type_text("12")
    expect shows(app, "[12    ]")
    app.type_text("q")
    expect app.wait_for_exit(1s) == 7
    expect Exec.calls.last() == ["form", "--rows", "3"]
  })
}

test "the pan key can be chosen" with scenarios {
  scenarios.run(main, autostart: false, () => {
    Exec.register("form", Script { steps: [:stdout("Crate: "), :read_until("\u{1d}")] })
    app = start_command("--pan-key f2 form", has_terminal: true)
    expect shows(app, "Crate")
    app.type_text("\u{1b}OQ")
    expect shows(app, "PAN")
    app.type_text("\u{1d}")
    expect app.wait_for_exit(1s) == 0
  })
}

test "Ctrl-] can be the pan key, and is still sent in a paste" with scenarios {
  scenarios.run(main, autostart: false, () => {
    Exec.register("form", Script { steps: [:stdout("Crate: "), :read_until("10LOT7\u{1d}21445")] })
    app = start_command("--pan-key ctrl+] form", has_terminal: true)
    expect shows(app, "Crate")
    app.type_text("\u{1d}")
    expect shows(app, "PAN")
    app.type_text("\u{1b}[200~10LOT7\u{1d}21445\u{1b}[201~")
    expect app.wait_for_exit(1s) == 0
  })
}

test "a warning waits while the handheld is too narrow to show it" with scenarios {
  scenarios.run(main, autostart: false, () => {
    Exec.register("form", Script {
      steps: [
        :stdout("Crate: "),
        :read_until("1"),
        :stdout("{at(9, 120)}Hot!{at(0, 7)}"),
        :read_until("2"),
        :stdout("{at(9, 120)}    {at(0, 7)}"),
        :read_until("q"),
      ],
    })

    app = start_command("form", has_terminal: true)
    expect shows(app, "Crate")
    app.resize(2, 24)
    for key in ["1", "2"] {
      app.type_text(key)
      scenarios.wait(30s)
    }

    expect not shows(app, "Hot!") and not shows(app, "←")
    app.resize(80, 24)
    expect shows(app, "Hot!")
  })
}

test "a warning that the form takes away as it ends is printed" with scenarios {
  scenarios.run(main, autostart: false, () => {
    Exec.register("form", Script {
      steps: [
        :stdout(
          "\u{1b}[?1049h{at(9, 100)}ERROR: report not saved{at(0, 0)}{"Crate ".repeat(15)}\r"
        ),
        :read_until("q"),
        :stdout("\u{1b}[?1049l"),
      ],
    })

    app = start_command("form", has_terminal: true)
    expect shows(app, "not saved")
    app.type_text("q")
    expect app.wait_for_exit(1s) == 0
    expect shows(app, "ERROR: report not saved")
  })
}

test "refuses to start without a terminal, a program or a sensible size" with scenarios {
  scenarios.run(main, autostart: false, () => {
    expect run_command("form").exit_code == 125
    expect run_command("").exit_code == 2
    expect run_command("--columns 0 form").exit_code == 2
    expect run_command("--settle 0s form").exit_code == 2
  })
}

test "the settle time may be from 10ms to 1m" with scenarios {
  scenarios.run(main, autostart: false, () => {
    Exec.register("form", Script { code: 7 })
    for time in ["10ms", "1m"] {
      expect start_command("--settle {time} form", has_terminal: true).wait_for_exit(1s) == 7
    }

    for time in ["9ms", "61s"] {
      refusal = run_command("--settle {time} form")
      expect refusal.exit_code == 2 and refusal.stderr.contains("must be from 10ms to 1m")
    }
  })
}
