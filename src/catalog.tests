import ./samples { mouth, slide }

fn names_listed(names: [Text]) -> List<Text> {
  listings(Map.of(names, name => (name, samples.lesson([slide], name)))).map(entry => entry.name)
}

test "lessons are listed in the order of their names' bytes" {
  expect names_listed(["apple", "été", "unit2", "unit10", "Zoo", "unit"])
    == ["Zoo", "apple", "unit", "unit10", "unit2", "été"]
}

test "a name of more than 100 bytes is left out, however few letters it has" {
  longest = each("a".repeat(100), "é".repeat(50))
  expect names_listed([longest + "a", longest]) == [longest]
  expect names_listed([longest + "a"]).is_empty()
}

test "the least limit is the largest basic version with its line, wherever that is" {
  scenes = each([mouth, slide, slide], [slide, mouth, slide], [slide, mouth, mouth])
  expect listings(Map.of_pairs([("vowels", samples.lesson(scenes))]))
    == [Listing { name: "vowels", segments: 3, least_limit: 428 }]
}
