import ./library { books }

test "whatever the page saves is sound" (verdicts: List<Solution>, page: Int) {
  expect sound_shelf(:original, json.encode(Shelf { verdicts })) == Shelf { verdicts }
  expect sound_draft(:original, json.encode(Draft { page })) == Draft { page }
}

test "every book is sound at every stage, and is found whole by the search too" {
  for book in books {
    for written in 0..=book.clues.size {
      draft = Draft { clues: book.clues[..written].list(), page: written + 1 }
      expect sound_draft(book.commission, json.encode(draft)) == draft
      expect salvaged_draft(book.commission, json.pretty(json.encode(draft)), Draft {}).remains
        == draft
    }
  }
}

// The text with one byte lost or changed, or with all lost from there on.
fn slips(text: Str, at: Int) -> List<Text> {
  bytes: List<Text> = ["", "x", "\"", ",", "[", "]", `{`, `}`]
  bytes.map(byte => "{text[..at]}{byte}{text[at + 1..]}") + [Text(text[..at])]
}

test "a slip at any byte of a shelf costs no entry that's still there, and isn't silent" {
  shelf = Shelf { verdicts: [books[99].verdict, books[0].verdict, books[118].verdict] }
  saved = json.encode(shelf)
  for at in 0..saved.size {
    for text in slips(saved, at) {
      intact = shelf.verdicts.filter(verdict => text.contains(json.encode(verdict)))
      expect salvaged_shelf(:original, text, Shelf {}).remains.verdicts == intact
      expect (sound_shelf(:original, text) is none) == (text != saved)
    }
  }
}

test "a slip at any byte of a draft costs no earlier clue, invents none, and isn't silent" {
  clues = books[99].clues
  saved = json.encode(Draft { clues, page: 8 })
  for at in 0..saved.size {
    for text in slips(saved, at) {
      kept = sound_draft(:original, text) else salvaged_draft(:original, text, Draft {}).remains
      expect clues.starts_with(kept.clues)
      expect sound_draft(:original, text) is none or kept.clues == clues
      if saved[..at].has('[') {
        expect kept.clues.size >= clues.count(clue => saved[..at].contains("\"{clue.name}\""))
      }
    }
  }
}

test "an entry is found inside deep nesting, and with a field that a later version added" {
  entry = `{"culprit":"coot","lent":{"to":"Zoë"},"method":"otter","motive":"love"}`
  text = `{"a":`.repeat(100_000) + entry + `}`.repeat(100_000)
  expect readable_verdicts(:original, text)
    == [Solution { culprit: :coot, method: :otter, motive: :love }]
}

test "a draft whose page can't be read opens at its last clue" {
  text = `{"clues":["salt_water","wet_brogues"],"page":"three"}`
  expect sound_draft(:original, text) is none
  expect salvaged_draft(:original, text, Draft {}).remains
    == Draft { clues: [:salt_water, :wet_brogues], page: 2 }
}

expect sound_draft(:original, `{"clues":["salt_water","icy_water"],"page":2}`) is none

expect sound_draft(:original, `{"clues":null,"page":2}`) is none
  and sound_shelf(:original, `{"verdicts":null}`) is none

// A later version of the page may save more.
expect sound_draft(:original, `{"clues":["salt_water"],"page":2,"ink":"red"}`) is not none

test "a verdict or a clue that the commission doesn't have is damage, and costs no other book" {
  kept = Solution { culprit: :coot, method: :ice_key, motive: :love }
  text = json.encode(Shelf { verdicts: [Solution { ..kept, culprit: :teal }, kept] })
  expect sound_shelf(:first, text) is none and sound_shelf(:third, text) is not none
  expect salvaged_shelf(:first, text, Shelf {}).remains.verdicts == [kept]

  draft = `{"clues":["salt_water","wet_brogues","teal_slips"],"page":3}`
  expect sound_draft(:first, draft) is none and sound_draft(:third, draft) is not none
}
