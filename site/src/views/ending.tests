import test_tabs { css }
import ../helpers { expect_standing, finish, incurious_dog, late_quotation, unchristian_prayer }

with test_tabs

test "the summation argues from the reader's clues to the last solution" {
  tab = finish(incurious_dog)
  expect tab.texts(css("#page-title")) == ["The Case of the Incurious Dog"]
  expect tab.texts(css(".herring .chapter")) == ["Ch. 3", "Ch. 5", "Ch. 6", "Ch. 7"]
  expect tab.texts(css(".argument .chapter")) == ["Ch. 1", "Ch. 8", "Ch. 4", "Ch. 2"]

  // Mud leaves two methods. The dog leaves the rod, for four guests. The tonic leaves the Doctor
  // with any motive, and the other three with fear. The skylight creaked, so Lola was lying.
  expect tab.texts(css(".argument .left")) == ["48 left", "16 left", "7 left", "1 left"]
  expect tab.texts(css(".argument em")) == [
    "That rules out the ice double, the ice key, the aquarium and the diving suit.",
    "That clears Lady Heron and Freddie Snipe, and rules out the otter.",
    "That clears Colonel Coot, Canon Teal and Dr. Bittern, and rules out love, money and revenge.",
  ]
  expect tab.texts(css(".accusation h3"))
    == ["“It was Lola Plover, with the fishing rod, for fear.”"]
  expect tab.texts(css(".accusation .quoted")) == [
    "The Swan was hooked through the skylight, and the gutter dripped in after it.",
    "Lola Plover cracked the Swan from neck to tail with a top C.",
    "A valuer was coming on Monday, to look at the Swan very closely.",
  ]
  expect tab.texts(css(".reproach")) == ["What is more, she lied to me in Chapter Two."]
  expect tab.attribute(css("[data-accused]"), "data-accused") == "plover"
}

test "a thief who told no lie isn't accused of one" {
  tab = finish(late_quotation)
  expect tab.texts(css(".accusation h3"))
    == ["“It was Canon Teal, with the diving suit, for revenge.”"]
  expect tab.count(css(".reproach")) == 0 and tab.count(css(".herring")) == 0
}

test "a commission's summation starts from its count, and no step rules out again what it did" {
  tab = finish(unchristian_prayer, at: "/?commission=1")
  expect tab.has_text(css(".leaf"), "There were 100 ways")
  expect tab.texts(css(".premise"))
    == ["“I take as given what was ruled out before I came: Canon Teal and the otter.”"]
  expect tab.texts(css(".herring .chapter")) == ["Ch. 1", "Ch. 6"]
  expect tab.texts(css(".argument .chapter")) == ["Ch. 2", "Ch. 4", "Ch. 3", "Ch. 5", "Ch. 7"]
  expect tab.texts(css(".argument .left b")) == ["60", "24", "12", "3", "1"]
  expect tab.texts(css(".argument li:nth-child(2) em"))
    == ["That clears Lady Heron and Freddie Snipe, and rules out the diving suit."]
  expect tab.texts(css(".accusation h3"))
    == ["“It was Lola Plover, with the ice key, for revenge.”"]

  tab.hover(css(".argument li:nth-child(1)"))
  expect_standing(tab, 60)
  expect tab.count(css(".mark.struck")) == 40
}
