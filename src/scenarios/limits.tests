// Rooms that give a limit, since their own connections are weak.
import tasks
import server/scenarios { write_bytes }
import ../classroom { Habits, ask, attend }
import ../main { with_close_view, with_lessons, with_ramp }
import ../samples { Scene, Script, mouth, slide }

with scenarios

test "a weak room that gives its limit gets what it can carry, and doesn't hold its neighbor back" {
  with_close_view(() => {
    (a, b) = tasks.all(
      () => attend("a", "PLAY close_view 0 4128", Habits { speed: 5000 }),
      () => attend("b", "PLAY close_view"),
    )
    expect a.versions() == List.filled(20, 1) and a.is_finished(20)
    expect b.versions() == List.filled(20, 2) and b.is_finished(20)
  })
}

type Speed = Int where 200 <= it <= 2200

test "a room that can carry its basic versions finishes, within its limit and at no cost to others" (
  script: Script,
  limit: Speed,
) {
  plain: Scene = [(500, 50)]
  scenes = script.map(kind => [slide, mouth, plain][kind])
  files = samples.files("drawn", scenes) + samples.files("vowels", List.filled(8, mouth))
  with_lessons(10_000, files, () => {
    (weak, neighbor) = tasks.all(
      () => attend("weak", "PLAY drawn 0 {limit}", Habits { speed: limit }),
      () => attend("neighbor", "PLAY vowels"),
    )
    expect neighbor.versions() == List.filled(8, 2)
    expect weak.batches.all(((_, bytes)) => bytes <= limit)
    if scenes.any(scene => 128 + scene[0].0 > limit) {
      expect weak.last_words == "REFUSED too_slow"
      return
    }

    expect weak.is_finished(scenes.size)
    for at, piece in weak.shown() {
      expect scenes[at].all(((bytes, score)) => 128 + bytes > limit or score <= piece.score)
    }
  })
}

test "a limit is kept to the byte, and one that's too low for a basic version is refused" {
  with_close_view(() => {
    short = attend("a", "PLAY close_view 0 4127")
    expect short.versions()[0] == 0 and short.is_finished(20)
    expect short.batches.all(((_, bytes)) => bytes <= 4127)

    least = attend("b", "PLAY close_view 0 1128")
    expect least.versions() == List.filled(20, 0) and least.pieces.size == 20
    expect ask("c", "PLAY close_view 0 1127") == "REFUSED too_slow"
    expect ask("d", "PLAY close_view 0 0") == "REFUSED bad_request"
    expect ask("e", "PLAY close_view 0 x") == "REFUSED bad_request"
  })
}

test "a room is too slow for any segment from its first on, even when the link is full" {
  with_lessons(
    2048,
    samples.files("uneven", [[(800, 50)], [(700, 50)], [(600, 50)], slide]),
    () => {
      expect ask("a", "PLAY uneven 4 1") == "REFUSED no_such_segment"
      _ = write_bytes("b", "PLAY uneven 1 828\n", 100ms)
      expect ask("c", "PLAY uneven 1 827") == "REFUSED too_slow"
      expect ask("d", "PLAY uneven 1 828") == "REFUSED link_full"
      expect write_bytes("b", "", 3s).bytes().starts_with("DUE 1 4 ")
    },
  )
}

test "a room is lent bytes within its limit, and only toward a version that it can complete" {
  with_ramp(() => {
    // Five loans and the due piece come to 12,000 bytes with a limit of just 3,068.
    (limit, version) = each((4000, 1), (3068, 1), (3067, 0), (2000, 0))
    visit = attend("a", "PLAY ramp 0 {limit}")
    expect visit.versions() == [0, 0, 0, 0, 0, version] and visit.is_finished(6)
    expect visit.pieces.any(piece => not piece.is_due) == (version == 1)
    expect visit.batches.all(((_, bytes)) => bytes <= limit)
  })
}
