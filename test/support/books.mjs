// The clues of the books that the scripts write. site/src/helpers.tests has the same four.
export const lateQuotation = ["salt_water", "wet_brogues", "teal_slips"]

export const emptyBottle = ["icy_water", "bare_face", "heron_slips", "no_grudges", "missing_tonic"]

export const incuriousDog = [
  "muddy_water", "silent_night", "wet_galoshes", "missing_tonic", "no_romance", "no_grudges",
  "blank_blotter", "silent_dog",
]

export const unchristianPrayer = [
  "icy_water", "empty_corridor", "steady_pulses", "silent_dog", "empty_grounds", "no_romance",
  "dark_prayer",
]
