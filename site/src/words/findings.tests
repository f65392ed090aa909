import ../rules/clues { left_by }
import ../rules/tally { in_play }

test "no two clues are worded alike" {
  expect Set.of(Clue.all.map(clue => finding(clue).fact)).size == Clue.all.size
}

test "a clue calls its witness innocent, or the thief, just when it proves that" {
  clue = each(Clue.all)
  witness = clue.inquiry.witness else return
  suspects = in_play(left_by([clue])).guests
  meaning = finding(clue).meaning.lower_ascii()
  expect (meaning.starts_with("he is innocent") or meaning.starts_with("she is innocent"))
    == not suspects.has(witness)
  expect (meaning.starts_with("he is the thief") or meaning.starts_with("she is the thief"))
    == (suspects == [witness])
}
