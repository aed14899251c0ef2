// Notices a card with stills from more than one camera, as when a phone's photo of the site was
// saved in its folder. The files can't say which are the camera's own, so this only warns.
import ./exif { Make }
import ./pictures { Picture }
import ./problems { Problem }

// `pictures` are the card's, in order, and `makes` has the make of each one with a clock, by path.
pub fn problem_with(card: Str, pictures: [Picture], makes: Map<Text, Make>) -> Problem? {
  first = try pictures.first_where(picture => is_compared(picture))
  make = makes[first.path]
  other = try pictures.first_where(picture => is_compared(picture) and makes[picture.path] != make)
  detail = "{first.path} and {other.path} have different Exif makes"
  Problem { kind: :mixed_cameras, path: card, detail }
}

fn is_compared(picture: Picture) -> Bool { not picture.is_video and picture.clock is not none }
