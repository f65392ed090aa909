import ./clues { left_by }

test "she begins by tasting the water, which divides the solutions in three" {
  expect best_inquiry(left_by(:original, [])) == :water
  expect worst_case(:water, left_by(:original, [])) == 48
  expect worst_case(:boots, left_by(:original, [])) == 72
}

test "she prefers three ways to two when the worst result is the same" {
  // The Colonel would divide these four in two, and so would Lady Heron, who comes first. But the
  // boots would divide them 2, 1 and 1.
  standing = [
    Solution { culprit: :plover, method: :ice_double, motive: :love },
    Solution { culprit: :plover, method: :ice_key, motive: :love },
    Solution { culprit: :plover, method: :otter, motive: :money },
    Solution { culprit: :snipe, method: :otter, motive: :money },
  ]
  expect worst_case(:heron, standing) == 2 and average_case(:heron, standing) == 8
  expect average_case(best_inquiry(standing), standing) == 6
}

test "when both measures tie, she takes the inquiry that comes first" {
  // The Canon, the Doctor and the portrait would each tell these two apart.
  standing = [
    Solution { culprit: :snipe, method: :ice_key, motive: :revenge },
    Solution { culprit: :snipe, method: :ice_key, motive: :fear },
  ]
  expect Inquiry.all.filter(it => worst_case(it, standing) == 1) == [:teal, :bittern, :portrait]
  expect best_inquiry(standing) == :teal
}
