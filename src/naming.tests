test "a counter is the number that ends the name" {
  expect counter_of("IMG_0042.JPG") == 42
  expect counter_of("03150042.JPG") == 42
  expect counter_of("IM012345.jpeg") == 12_345
  expect counter_of("cam2.shot7.jpg") == 7
  expect counter_of(each("fox.jpg", "IMG_0042 (1).JPG", ".jpg", "99999999999999999999.jpg")) is none
}

test "names sort by the numbers in them" {
  names: List<Text> = ["card10", "Card9", "2026-10-01", "2026-9-30", "card009b"]
  expect names.sorted_by(name => name_key(name))
    == ["2026-9-30", "2026-10-01", "Card9", "card009b", "card10"]
}

test "folder numbers wrap after 999, and other folders come last" {
  expect order_folders(["DCIM/101MEDIA", "Best", "DCIM/100RECNX"])
    == ["DCIM/100RECNX", "DCIM/101MEDIA", "Best"]
  expect order_folders(["100MEDIA", "998MEDIA", "999MEDIA"]) == ["998MEDIA", "999MEDIA", "100MEDIA"]
  expect order_folders(["part10", "part2", ""]) == ["", "part2", "part10"]
}

test "a numbered folder has eight characters, and begins with a number from 100 to 999" {
  expect is_numbered(each("100MEDIA", "DCIM/999_FUJI", "20260301"))
  expect not is_numbered(each("099MEDIA", "100MEDIA2", "100MEDI", "10xMEDIA", "100MEDIA/fox", ""))
}
