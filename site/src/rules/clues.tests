// Each of these was worked out by hand, as guests × methods × motives.
table expected_count(clue: Clue) -> Int {
  :icy_water or :salt_water or :muddy_water => 6 * 2 * 4
  :no_romance                               => 5 * 6 * 3 + 1 * 6 * 1
  :love_letter                              => 5 * 6 * 1
  :heron_slips                              => 1 * 6 * 3
  :lantern or :full_larder                  => 5 * 3 * 4 + 1 * 6 * 4
  :empty_grounds or :creaking_hinge or :missing_sardines => 5 * 3 * 4
  :dark_prayer                              => 5 * 6 * 1 + 1 * 6 * 3
  :no_grudges or :steady_pulses             => 5 * 6 * 3
  :teal_slips                               => 1 * 6 * 1
  :missing_tonic                            => 5 * 6 * 1 + 1 * 6 * 4
  :silent_night or :dry_boots               => 6 * 3 * 4
  :plover_slips                             => 1 * 3 * 4
  :ash                                      => 2 * 4 * 4
  :clean_carpet                             => 144 - 2 * 4 * 4
  :wet_galoshes or :wet_brogues             => 3 * 3 * 4
  :asking_price                             => 6 * 6 * 1
  :blank_blotter                            => 6 * 6 * 3
  :turned_portrait                          => 6 * 4 * 1
  :staring_portrait                         => 144 - 6 * 4 * 1
  :barking_dog                              => 144 - 4 * 4 * 4
  :silent_dog                               => 4 * 4 * 4
  :empty_corridor                           => 6 * 4 * 4
  :glint_of_glass or :bare_face             => 3 * 2 * 4
}

test "each clue allows as many solutions as it should" {
  clue = each(Clue.all)
  expect all_solutions.count(solution => clue.allows(solution)) == expected_count(clue)
}

test "the Colonel's lantern is a lie only if he worked indoors" {
  expect Clue.lantern.is_lie(Solution { culprit: :coot, method: :ice_key, motive: :love })
  expect not Clue.lantern.is_lie(Solution { culprit: :coot, method: :otter, motive: :love })
}

test "a frightened Doctor tells the truth about her tonic, even as the thief" {
  expect not Clue.missing_tonic.is_lie(Solution {
    culprit: :bittern,
    method: :otter,
    motive: :fear,
  })

  expect Clue.missing_tonic.is_lie(Solution { culprit: :bittern, method: :otter, motive: :money })
}

test "a thief's slip is a confession, and not a lie" {
  expect not Clue.teal_slips.is_lie(Solution { culprit: :teal, method: :otter, motive: :revenge })
  expect Clue.dark_prayer.is_lie(Solution { culprit: :teal, method: :otter, motive: :fear })
}
