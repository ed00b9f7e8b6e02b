// These tests run the real main on a simulated machine.
import extra/tui
import server/scenarios {
  HostProcess, becomes_true, read_file, run_command, start_command, write_file,
}
import ./fixtures { sample_json }
import ./screen/keys { home }

const leave_full_screen = "\x1b[?1049l"

fn with_sample(scene: fn()) {
  scenarios.run(
    main,
    autostart: false,
    settings: ["TZ=SGT-8"],
    files: [("sample/collection.json", sample_json)],
    scene,
  )
}

fn comes_to_show(program: HostProcess, text: Str) -> Bool {
  becomes_true(1s, () => {
    var pane = tui.Pane.new(80, 24, 0)
    _ = pane.push(program.terminal_output().bytes)
    pane.frame(0).text().contains(text)
  })
}

fn open(arguments: Str) -> HostProcess {
  program = start_command(arguments, has_terminal: true)
  expect comes_to_show(program, "quit")
  program
}

test "q quits, Ctrl-C isn't a success, and the terminal is put back" with scenarios {
  (key, code) = each(("q", 0), ("\x03", 130))
  with_sample(() => {
    program = open("sample")
    program.type_text(key)
    expect program.wait_for_exit(1s) == code
    expect program.terminal_output().contains(leave_full_screen)
  })
}

test "the terminal is put back after SIGTERM" with scenarios {
  with_sample(() => {
    program = open("sample")
    program.signal(:term)
    expect program.wait_for_exit(10s) == 143
    expect program.terminal_output().contains(leave_full_screen)
  })
}

test "it says so if there's no terminal" with scenarios {
  with_sample(() => {
    result = run_command("sample")
    expect result.exit_code == 1 and result.stderr.contains("can't use the terminal")
  })
}

test "a day that doesn't exist is refused before the folder is made" with scenarios {
  with_sample(() => {
    result = run_command("new --today 2027-02-30")
    expect result.exit_code == 2 and result.stderr.contains("--today")
    expect result.stderr.contains("must be a date") and not has_folder("new")

    _ = run_command("new --today 2027-02-28")
    expect has_folder("new")
  })
}

fn has_folder(name: Str) -> Bool {
  var is_there = false
  scenarios.main_host().edit_disk(disk => is_there = disk.folders.has(name))
  is_there
}

test "a second copy can't open a collection until the first has ended" with scenarios {
  with_sample(() => {
    first = open("sample")
    second = run_command("sample")
    expect second.exit_code == 1 and second.stderr.contains("already open")
    first.signal(:kill)
    _ = first.wait_for_exit(1s)
    _ = open("sample")
  })
}

test "a file that's damaged, or has a loop in it, is left alone" with scenarios {
  (from, to, reason) = each(
    (`"pods": [`, `"pods": `, "can't read collection.json"),
    (`"season"`, `"seasons"`, "seasons"),
    (`"seed": 1,`, `"seed": 9,`, "own ancestor"),
    (`"seed": 1,`, `"seed": 99,`, "parent that isn't on record"),
    (`"id": 9,`, `"id": 8,`, "same id"),
    (`"donor": 6,`, `"donor": 99,`, "plant that isn't on record"),
    (`"seed_parent": 7,`, `"seed_parent": 99,`, "pod has a parent"),
  )

  damaged = sample_json.utf8_lossy().replace(from, to)
  with_sample(() => {
    write_file("sample/collection.json", damaged)
    result = run_command("sample")
    expect result.exit_code == 1 and result.stderr.contains(reason)
    expect read_file("sample/collection.json") == damaged
    expect read_file("sample/pods.ics") is none and read_file("sample/labels.html") is none
  })
}

fn files() -> List<Text?> {
  ["collection.json", "labels.html", "pods.ics"].map(name => read_file("sample/{name}"))
}

fn move_away(name: Str) {
  scenarios.main_host().edit_disk(disk => _ = disk.files.swap_remove("sample/{name}"))
}

fn open_and_quit(expected: Str) {
  program = open("sample --today 2027-01-08")
  expect comes_to_show(program, expected)
  program.type_text("q")
  expect program.wait_for_exit(1s) == 0
}

test "a folder whose records have gone is refused, until they're back or it's cleared"
    with scenarios {
  with_sample(() => {
    open_and_quit("Mandai Pink")
    move_away("collection.json")
    if each(none, some("labels.html"), some("pods.ics")) is some(name) { move_away(name) }
    before = files()
    result = run_command("sample")
    expect files() == before and result.exit_code == 1
    expect ["collection.json", "missing", "Put it back", "labels.html and pods.ics", "afresh"].all(
      words => result.stderr.contains(words)
    )

    write_file("sample/collection.json", sample_json)
    open_and_quit("Mandai Pink")
    expect read_file("sample/collection.json") == sample_json.utf8_lossy()

    for name in ["collection.json", "labels.html", "pods.ics"] { move_away(name) }
    for _ in 0..2 { open_and_quit("Press a to add one") }
  })
}

test "the date is the local one, and moves on while the program is open" with scenarios {
  with_sample(() => {
    program = open("sample")
    for _ in 0..4 {
      scenarios.move_clock(6h)
      scenarios.wait(1m)
      expect comes_to_show(program, "{time.date(Clock.now() + 8h)}")
    }
  })
}

test "a pollination, its calendar and its label outlast a kill, and w writes them again"
    with scenarios {
  with_sample(() => {
    first = open("sample --today 2027-01-08")
    first.type_text("p\r")
    expect comes_to_show(first, "Saved pod 5.")
    first.signal(:kill)
    _ = first.wait_for_exit(1s)
    expect read_file("sample/pods.ics") is some(at_once) and at_once.contains("Pod 5")
    expect read_file("sample/labels.html") is some(label) and label.contains("Pod 5")

    second = open("sample")
    second.type_text("w")
    expect comes_to_show(second, "Wrote")
    expect read_file("sample/labels.html") is some(labels) and labels.contains("Pod 5")
    expect read_file("sample/pods.ics") is some(calendar)
      and calendar.contains("20270508\r\nSUMMARY:Pod 5 on Mandai Pink: is it ripe?")
  })
}

test "a mark outlasts a kill, and opening writes its event as of that day" with scenarios {
  with_sample(() => {
    first = open("sample --today 2027-01-08")
    first.type_text("m")
    expect comes_to_show(first, "Saved.")
    first.signal(:kill)
    _ = first.wait_for_exit(1s)

    _ = open("sample --today 2027-02-10")
    expect read_file("sample/pods.ics") is some(calendar)
      and calendar.contains("20270501\r\nSUMMARY:Pollinate Mandai Pink × Mandai Pink")
  })
}

test "Alt and a key in a form leaves it open, and the pod behind it alone" with scenarios {
  with_sample(() => {
    program = open("sample --today 2027-01-08")
    program.type_text("4aMandai Pink{home}")

    // A terminal sends Alt as an Esc before the key, even if that key is Esc.
    program.type_text(each("\x1bf", "\x1b\x1b"))
    scenarios.wait(1s)
    expect read_file("sample/collection.json") == sample_json.utf8_lossy()
    expect comes_to_show(program, "Seed parent         Mandai Pink")

    program.type_text("\x1b")
    scenarios.wait(1s)
    program.type_text("q")
    expect program.wait_for_exit(1s) == 0
  })
}
