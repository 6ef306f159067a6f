import ./fodt { lines_of, sketch }

fn line_of(outline: Str) -> Line { lines_of(sketch(outline))[0] }

test "a break at an unusual ornament is a guess" {
  expect at_ornament(line_of("^* * *")) == Decision { opens: :scene }
  expect at_ornament(line_of("^. . .")) == Decision { opens: :scene, doubt: :odd_ornament }
}

fn usual(outline: Str) -> Int { usual_gap(roles.cast(lines_of(sketch(outline)))) }

test "blank lines are only a habit if most paragraphs have them" {
  expect usual("P||P||P||P||||P") == 1
  expect usual(each("P||P||P", "P|P||P|P||P|P||P", "P", "")) == 0
}

fn decided(outline: Str, usual_blanks: Int = 0, scene_words: Int = 40) -> Decision {
  all = lines_of(sketch("P|P|{outline}"))
  between(all[2], all[3], usual_blanks, scene_words)
}

test "an unusual gap or a page break ends a scene" {
  expect decided("P|P") == Decision { opens: :nothing }
  expect decided("P||P") == Decision { opens: :scene, doubt: :blank_break }
  expect decided("P||P", 1) == Decision { opens: :nothing }
  expect decided("P|||P", 1) == Decision { opens: :scene, doubt: :blank_break }
  expect decided(each("P|/P", ":Yours.|/P")) == Decision { opens: :scene, doubt: :page_break }
}

test "a gap around a letter or a verse doesn't end a scene" {
  expect decided(
    each("P||:Dear Tom.", ":Yours.||P", "P||^Row the boat."),
    scene_words: each(39, 40),
  ) == Decision { opens: :nothing, doubt: :gap_at_display }
}

test "a gap inside a sentence doesn't end a scene" {
  expect decided(
    each("The note said:||P", "“Listen,”||P", "She ran to|/the door."),
    scene_words: each(39, 40),
  ) == Decision { opens: :nothing, doubt: :gap_in_sentence }
}

test "a gap doesn't end a scene of under 40 words" {
  expect decided(each("P||P", "P|/P", ":Yours.|/P"), scene_words: 39)
    == Decision { opens: :nothing, doubt: :gap_in_short_scene }

  // Her usual spacing isn't a gap, so there's nothing to list.
  expect decided("P||P", 1, scene_words: 39) == Decision { opens: :nothing }
}
