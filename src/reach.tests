import ./samples { Scene }

fn reach_of(sizes: [Int], began_at: Size, most: Size) -> Reach {
  scenes: List<Scene> = sizes.map(bytes => [(bytes, 50), (9000, 90)])
  Reach(samples.lesson(scenes).value, began_at, most)
}

test "a reach goes back to the last segment that doesn't fit, to the byte" {
  sizes = [100, 900, 300, 500, 200]
  expect reach_of(sizes, 4, 1028) == Reach { first: 0, place: 1028 }
  expect reach_of(sizes, 4, 1027) == Reach { first: 2, place: 628 }
  expect reach_of(sizes, 4, 627) == Reach { first: 4, place: 328 }
  expect reach_of(sizes, 2, 628) == Reach { first: 2, place: 628 }
}
