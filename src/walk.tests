import file_details
import system { FakeDisk }
import ./fake_cards { put_pictures, survey }

with Fs, Disk, FileInfo, FileControl = FakeDisk.new()

test "whatever is left out is reported, unless it's hidden" {
  put_pictures(["IMG_1.JPG", "creek/IMG_2.JPG", "creek/a/fox.jpg", "creek/a/IMG_3.AVI"])
  put_pictures(["creek/a/._IMG_4.JPG", "creek/a/.Trashes/IMG_5.JPG", ".old/a/IMG_6.JPG"])
  file_details.make_symlink("a", "cards/creek/b")
  file_details.make_symlink("fox.jpg", "cards/creek/a/IMG_7.JPG")
  expect survey()
    == (
      [],
      [
        "misplaced IMG_1.JPG",
        "not_followed creek/b",
        "misplaced creek/IMG_2.JPG",
        "not_followed creek/a/IMG_7.JPG",
        "no_counter creek/a/fox.jpg",
        "other_files creek/a",
      ],
    )
}

test "only a name that ends in .jpg or .jpeg is a picture's" {
  put_pictures(["creek/a/IMG_1.xjpg", "creek/a/IMG_2.JPG.bak"])
  expect survey() == ([], ["other_files creek/a"])
}

test "a file that can't be looked up doesn't lose the rest of its folder" {
  put_pictures(["creek/a/IMG_1.JPG", "creek/a/IMG_2.JPG"])
  Fs.denied = ["cards/creek/a/IMG_1.JPG"]
  expect survey() == (["creek/a/IMG_2.JPG"], ["unreadable creek/a/IMG_1.JPG"])
}

test "a folder that can't be read doesn't stop the walk" {
  put_pictures(["creek/a/DCIM/IMG_1.JPG", "ridge/a/IMG_1.JPG"])
  folder = each("creek", "creek/a", "creek/a/DCIM")
  Fs.denied = ["cards/{folder}"]
  expect survey() == (["ridge/a/IMG_1.JPG"], ["unreadable {folder}"])
}
