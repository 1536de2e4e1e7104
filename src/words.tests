fn compare(claimed: Str, valued: Str) -> Overlap? {
  overlap(split(claimed), head_noun(claimed), split(valued))
}

expect split("Zoë’s 55in TVs, and a box of BOXES") == ["zoe", "55", "tv", "box"]

test "chopped, abbreviated, misspelled and reworded words are alike" {
  (claimed, valued) = each(
    ("blender", "blend"),
    ("table", "tbl"),
    ("microwave", "mcrwv"),
    ("matress", "mattress"),
    ("couch", "sofa"),
    ("television", "tv"),
    ("fridge", "refrig"),
  )
  expect 0 < word_likeness(claimed, valued) < full
}

test "different things aren't alike" {
  (claimed, valued) =
    each(("coaster", "coat"), ("shirt", "skirt"), ("550", "55"), ("table", "cable"))
  expect word_likeness(claimed, valued) == 0
}

test "the order of the words doesn't matter" {
  expect compare("Oak dining chairs", "CHAIR, DINING, OAK")
    == Overlap { of_valued: full, has_noun: true, has_every_word: true }
}

test "words that were chopped off don't count against a description, but its noun does" {
  expect compare("Brass lamp", "LAMP") == compare("Stained glass reading lamp", "LAMP")
  expect compare("Lamp shade", "LAMP")?.has_noun == false
}

test "a letter or two at the end supports a match, but doesn't make one" {
  expect compare("Stand mixer", "STAND M")?.has_noun == true
  expect compare("Stand mixer", "M STAND")?.has_noun == false
  expect compare("Stand mixer", "BATH M") is none
}

test "a color, a material or a size alone is no match" {
  expect compare("Large oak table, 6 ft", "LRG OAK BED 6 FT") is none
  expect compare("", "") is none
}

test "any two descriptions overlap by no more than the whole" (claimed: Text, valued: Text) {
  if compare(claimed, "{valued} {claimed}") is some(shared) { expect 0 <= shared.of_valued <= full }
}

expect head_noun("Oak chairs with arms") == "chair" and head_noun("Couch, leather") == "couch"

fn is_one_room(claimed: Str, valued: Str) -> Bool {
  is_same_room(split_room(claimed), split_room(valued))
}

test "a room's name may be chopped" {
  expect is_one_room("Master bedroom", each("MSTR BDRM", "MASTER BE"))
    and is_one_room("Living room", "LIV RM")
  expect not is_one_room("Bedroom 1", each("BEDROOM 2", "BATHROOM 1", "KITCHEN"))
}

test "exact words leave out order, case, accents, punctuation, plurals and filler" {
  (claimed, valued) = each(
    ("Set of crème brûlée dishes", "DISH SET, CREME-BRULEE"),
    ("His various pairs of boots", "BOOT"),
    ("Men’s hoodies", "HOODIE MEN"),
    ("Children's bookshelves", "CHILD BOOKSHELF"),
    ("Steak knives", "STEAK KNIFE"),
    ("Lenses, axes, ties and batteries", "LENS AXE TIE BATTERY"),
    ("Gloves and mice", "GLOVE MOUSE"),
  )
  expect exact(claimed) == exact(valued)
}

test "a synonym, an abbreviation or a chopped word isn't the exact word" {
  (claimed, valued) = each(("hardcover", "paperback"), ("table", "tbl"), ("shoes", "sho"))
  expect exact(claimed) != exact(valued)
}

expect exact("Misc items") == []
