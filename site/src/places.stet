// The places that can be visited. A place always has the same town, so a link to it can be shared.

// A town has a house for each of its word sizes.
pub table Scale | title: Str | word_sizes: [Int]                 | name_endings: [Str] {
  hamlet        | "Hamlet"   | [3, 3, 3]                         | [" End", " Green", " Nook"]
  village       | "Village"  | [3, 4, 4, 4, 4]                   | ["wick", "combe", "thorpe"]
  borough       | "Borough"  | [4, 4, 4, 4, 5, 5, 5, 4]          | ["bridge", "ford", " Market"]
  city          | "City"     | [4, 5, 5, 4, 5, 5, 4, 5, 5, 5, 4] | ["chester", "minster", "bury"]
}

pub const places_per_scale = 60

const name_stems: List<Text> = [
  "Vowel", "Serif", "Comma", "Rhyme", "Quill", "Ink", "Riddle", "Sonnet", "Fable", "Ledger",
  "Margin", "Ditto", "Verse", "Scribble", "Jotter", "Hyphen", "Stanza", "Blot", "Cipher", "Ballad",
]

pub type PlaceNumber = Int where 1 <= it <= places_per_scale
pub data Place { scale: Scale, number: PlaceNumber }

pub const first_place = Place { scale: :hamlet, number: 1 }

pub fn Scale.places(self) -> List<Place> {
  List.filled_by(places_per_scale, index => Place { scale: self, number: index + 1 })
}

pub fn Scale.larger(self) -> Scale? { Scale.all.get(Int(self) + 1) }

pub fn Place.seed(self) -> Int { Int(@scale) * 1000 + @number }

pub fn Place.name(self) -> Text {
  stem = name_stems[(@number - 1 + 6 * Int(@scale)) % name_stems.size]
  endings = @scale.name_endings
  "{stem}{endings[(@number - 1) % endings.size]}"
}

// This stands for the place in links and in saved games, as in "village-12".
pub fn Place.code(self) -> Text { "{@scale.name}-{@number}" }

pub fn Place.from_code(code: Str) -> Place? {
  (scale, some(number)) = code.cut('-') else return none
  Place { scale: try Scale.from_name(scale), number: try PlaceNumber.of(try number.to_int()) }
}

// A link opens the place that it was made for, and so no two places share a saved game.
pub proof fn code_reads_back(place: Place) { claim Place.from_code(place.code()) == place }
