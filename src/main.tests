// These tests run the real main on a simulated network, disk and clock.
import server/scenarios { checkpoint, run_command, write_bytes, write_file }
import ./samples { mouth, slide }

with scenarios

fn with_server(scenario: fn()) {
  files =
    samples.files("slides", [slide, slide, slide]) + samples.files("vowels", [mouth, mouth, mouth])
  scenarios.run(
    main,
    settings: ["--listen", "127.0.0.1:8090", "--lessons", "lessons"],
    files: files.map(file => (file.0[..], file.1[..])),
    scenario,
  )
}

// Sends a line, and returns the first line of the answer.
fn ask(connection: Str, line: Str) -> Text {
  write_bytes(connection, "{line}\n", 3s).bytes().first_items(128).utf8_lossy().trim()
}

test "a class gets its segments, from the one that it asks for" {
  with_server(() => {
    reply = write_bytes("a", "PLAY slides 2\n", 3s)
    expect reply.bytes().starts_with("DUE 2 3 0 90 0 100 ")
    expect reply.bytes()[128..] == samples.contents(100)
  })
}

test "a request that can't be met is refused" {
  with_server(() => {
    expect ask("a", "PLAY grammar") == "REFUSED no_such_lesson"
    expect ask("b", "PLAY slides 3") == "REFUSED no_such_segment"
    expect ask("c", "STOP") == "REFUSED bad_request"
    expect ask("d", "PLAY {"x".repeat(600)}") == "REFUSED bad_request"
  })
}

test "a file that has changed since the server started isn't sent" {
  with_server(() => {
    write_file("lessons/slides/100.bin", samples.contents(100).reversed())
    expect ask("a", "PLAY slides") == "DAMAGED 0"
  })
}

test "a broken lesson is left out, and the server doesn't start with none" {
  scenarios.run(main, autostart: false, () => {
    for (path, contents) in samples.files("slides", [slide]) { write_file(path, contents) }

    manifest = scenarios.read_file("lessons/slides/lesson.json") else panic("it was just written")
    (good, bad, reason) = each(
      (`"bytes":100`, `"bytes":101`, "size and checksum"),
      ("100.bin", "../100.bin", "isn't inside its folder"),
      ("100.bin", "gone.bin", "gone.bin"),
      ("2000", "4000", "isn't the interval"),
      (`"score":90`, `"score":-1`, "score"),
      ("[[", "[[],[", "segments[0]"),
    )
    write_file("lessons/slides/lesson.json", manifest.replace(good, bad))
    result = run_command("--listen 127.0.0.1:8090 --lessons lessons")
    expect result.exit_code == 1
    expect result.stderr.contains(reason) and result.stderr.contains("no lesson to play")
  })
}
