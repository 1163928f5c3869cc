// The built-in words, which have three to five letters.

// A letter is an ASCII capital.
pub type Letter = u8
pub type Word = List<Letter>

const everyday: Str = embed "words/everyday.txt"
const others: Str = embed "words/others.txt"
const crude: Str = embed "words/crude.txt"

// Towns are built from these words alone, so that no town needs a rare one.
pub const everyday_words: Set<Word> = Set.of(words_in(everyday))

const other_words: Set<Word> = Set.of(words_in(others))
const crude_words: Set<Word> = Set.of(words_in(crude))

fn words_in(text: Str) -> List<Word> { text.words().list().map(word => word.bytes.list()) }

// A player may use any built-in word, including plurals and rare ones.
pub fn is_word(word: [Letter]) -> Bool { everyday_words.has(word) or other_words.has(word) }

pub fn spelled(word: [Letter]) -> Text { word.utf8_lossy() }

// A player may use a crude word, but the game never suggests one.
pub fn is_crude(word: [Letter]) -> Bool { crude_words.has(word) }

// Dreams and hints spell their words through this.
pub fn spelled_unless_crude(word: [Letter]) -> Text? {
  claim result == if is_crude(word) { none } else { some(spelled(word)) }

  if is_crude(word) { none } else { spelled(word) }
}
