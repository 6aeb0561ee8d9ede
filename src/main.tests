// How the program starts, fails to start, and gives the terminal back.
import file_details
import sockets { FakeSignals }
import system { FakeDisk, FakeEnv, FakeLog, FakeStdin, FakeStdout }
import unix { FakeTerminal }
import server/scenarios {
  main_host, read_file, run_command, set_disk_fault, start_command, write_file,
}
import ./keyboard { end, home, right }
import ./scenes { all_files, begun, launch, press, quit, saved_rows, screen, with_work }
import ./students { details_in }

test "the example in README.md runs as shown" with scenarios {
  scenarios.run(main, autostart: false, () => {
    app = launch("mine.json")
    press(app, "ca i u\r{end}m", "aṆ names this class")
    expect screen(app).contains("a i u [Ṇ]")

    press(app, "ca u\r", "1 of 2 named")
    expect details_in(screen(app))[..5] == [
      "Wanted: a u",
      "No name. The nearest stretch is:",
      "✗ a in row 1 to Ṇ in row 1",
      "a i u",
      "Intruding: i",
    ]

    press(app, "{home} {right} ", "2 of 2 named")
    expect screen(app).contains("iṆ")
    expect details_in(screen(app))[..3]
      == ["aṆ names this class:", "✓ a in row 1 to Ṇ in row 1", "a u"]

    expect quit(app) == 0
    press(launch("mine.json"), "", "i a u [Ṇ]")
  })
}

test "a lesson is begun, saved and taken up again" with scenarios {
  with_work(begun, () => {
    app = launch("new.json --lesson vowels")
    app.type_text("{end}m")
    expect quit(app) == 0 and saved_rows("new.json") == "a i u ṛ ḷ e ai o au [Ṇ]"
    press(launch("new.json"), "", "3 of 9 named")
  })
}

test "it doesn't start on a damaged file, or put a lesson over work" with scenarios {
  with_work(begun, () => {
    write_file("damaged.json", "[")
    (arguments, message) = each(
      ("damaged.json", "can't read that file"),
      ("mine.json --lesson panini", "already exists"),
      ("nowhere/mine.json", "no such file"),
      ("mine.json", "can't use the terminal"),
    )

    result = run_command(arguments)
    expect result.exit_code == 1 and result.stderr.contains(message)
    expect read_file("mine.json") == begun and read_file("damaged.json") == "["
  })
}

test "a start with no terminal creates nothing, so it can be tried again" with scenarios {
  scenarios.run(main, autostart: false, () => {
    for arguments in ["mine.json --lesson vowels", "mine.json"] {
      result = run_command(arguments)
      expect result.exit_code == 1 and result.stderr.contains("can't use the terminal")
      expect all_files().is_empty()
    }

    press(launch("mine.json --lesson vowels"), "", "0 of 9 named")
    expect read_file("mine.json") == document.encode(Lesson.vowels.workbench())
  })
}

test "however a start fails, the files are as they were" with scenarios {
  path = each("mine.json", "new.json", "link.json", "nowhere/new.json")
  arguments = path + each("", " --lesson vowels", " --lesson unknown")
  obstacle = each("no terminal", "piped input", "piped output")
  with_work(begun, () => {
    main_host().run_function(() => file_details.make_symlink("linked.json", "link.json"))
    before = all_files()
    app = start_command(
      arguments,
      piped_input: if obstacle == "piped input" { "q".bytes } else { none },
      has_piped_output: obstacle == "piped output",
      has_terminal: obstacle != "no terminal",
    )

    expect app.wait_for_exit(5s) == if arguments.ends_with("unknown") { 2 } else { 1 }
    expect all_files() == before
  })
}

test "a new file that can't be written stops the start, and the reason is given" with scenarios {
  with_work(begun, () => {
    set_disk_fault(:full)
    app = start_command("new.json --lesson vowels", has_terminal: true)
    expect app.wait_for_exit(5s) == 1 and all_files().keys() == ["mine.json"]
    expect app.terminal_output().contains(`sounds: "new.json": `)
    expect not app.terminal_output().contains("Sounds in a Row")
  })
}

test "the terminal is put back after q, and after SIGTERM"
    with Env = FakeEnv { vars: Map(), arguments: ["mine.json"] },
      Fs, Disk, FileInfo, FileControl = FakeDisk.new(),
      Log = FakeLog.new(),
      Signals = FakeSignals.new(),
      Stdin = FakeStdin { input: [], stays_open: true },
      Stdout, Console = FakeStdout.new(),
      Terminal = FakeTerminal.new() {
  run_as_written()  // If the key or the signal were lost, the program would rightly keep running.
  if each(true, false) {
    Stdin.after(1s, "q")
    expect main() == 0
  } else {
    Signals.after(1s, :term)
    _ = main()
    expect Signals.exit_signal == :term
  }

  expect Terminal.mode is :normal and Stdout.out.contains("Sounds in a Row")
}
