// These tests run the real main on a simulated network, disk and clock. This file has the servers
// that tests share, and the tests of starting and stopping. The rest are in scenarios/, by subject.
import tasks
import server/scenarios { checkpoint, run_command, send_sigterm, write_file }
import ./classroom { ask }
import ./samples { Files, close_view_files, flat_files, mouth, ramp_files, slide }

with scenarios

// Without an `interval`, the server uses its default.
pub fn with_lessons(budget: Int, files: Files, interval: Duration? = none, scenario: fn()) {
  var options = "--listen 127.0.0.1:8090 --lessons lessons --budget {budget}"
  if interval is some(given) { options += " --interval {given.ms()}ms" }
  scenarios.run(
    main,
    settings: options.words().list(),
    files: files.map(file => (file.0[..], file.1[..])),
    scenario,
  )
}

// The scenario writes the lessons and starts the server itself.
pub fn before_startup(scenario: fn()) { scenarios.run(main, autostart: false, scenario) }

// Two classes that play `vowels` leave no space for a third class of any kind.
pub fn with_server(scenario: fn()) {
  files = samples.files("slides", [slide, slide, slide])
    + samples.files("vowels", [mouth, mouth, mouth])
    + samples.files("dialogue", [slide, slide, slide, slide, slide, mouth])
  with_lessons(2048, files, scenario)
}

// Two classes that play this lesson fill the link exactly.
pub fn with_full_link(scenario: fn()) { with_lessons(3280, flat_files(), scenario) }

pub fn with_close_view(scenario: fn()) {
  with_lessons(201_024, close_view_files(apart: true), scenario)
}

pub fn with_ramp(scenario: fn()) { with_lessons(11_024, ramp_files(), scenario) }

// ## Starting and stopping

test "a shutdown doesn't wait for a class to finish" {
  with_server(() => {
    expect ask("a", "PLAY slides").starts_with("DUE 0 3 ")
    since = checkpoint()
    send_sigterm()
    expect since.exit_codes() == [0]
    expect checkpoint().at - since.at < 1000
  })
}

test "a shutdown doesn't wait for a late room" {
  with_server(() => {
    _ = tasks.map(["a", "b"], name => ask(name, "PLAY vowels"))
    scenarios.wait(2500ms)
    since = checkpoint()
    send_sigterm()
    expect since.exit_codes() == [0] and checkpoint().at - since.at < 1000
  })
}

test "a broken lesson is left out, and the server doesn't start with none" {
  before_startup(() => {
    for (path, contents) in samples.files("slides", [slide]) { write_file(path, contents) }

    manifest = scenarios.read_file("lessons/slides/lesson.json") else panic("it was just written")
    (good, bad, reason) = each(
      (`"bytes":100`, `"bytes":101`, "size and checksum"),
      ("100.bin", "../100.bin", "isn't inside its folder"),
      ("100.bin", "./a/../../100.bin", "isn't inside its folder"),
      ("100.bin", "/100.bin", "isn't inside its folder"),
      ("100.bin", "gone.bin", "gone.bin"),
      ("2000", "4000", "isn't the interval"),
      (`"score":90`, `"score":-1`, "score"),
      ("[[", "[[],[", "segments[0]"),
    )
    write_file("lessons/slides/lesson.json", manifest.replace(good, bad))
    result = run_command("--listen 127.0.0.1:8090 --lessons lessons --budget 2048")
    expect result.exit_code == 1
    expect result.stderr.contains(reason) and result.stderr.contains("no lesson to play")
  })
}

test "a manifest may spell a file's path in any of the usual ways" {
  before_startup(() => {
    for (path, contents) in samples.files("slides", [slide]) { write_file(path, contents) }

    write_file("lessons/slides/low/100.bin", samples.contents(100))
    manifest = scenarios.read_file("lessons/slides/lesson.json") else panic("it was just written")
    spelling = each("./100.bin", "low/100.bin", "low//100.bin", "./low/./100.bin")
    write_file("lessons/slides/lesson.json", manifest.replace("100.bin", spelling))
    scenarios.start(["--listen", "127.0.0.1:8090", "--lessons", "lessons", "--budget", "2048"])
    expect ask("a", "PLAY slides").starts_with("DUE 0 1 ")
  })
}

test "a budget or an interval that's too small is a bad option" {
  before_startup(() => {
    options = each("--budget 2047", "--budget 2048 --interval 0s")
    expect run_command("--listen 127.0.0.1:8090 --lessons lessons {options}").exit_code == 2
  })
}
