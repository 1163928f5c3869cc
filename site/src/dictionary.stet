// The built-in words, which have three to five letters.

// A letter is an ASCII capital.
pub type Letter = u8
pub type Word = List<Letter>

const everyday: Str = embed "words/everyday.txt"
const others: Str = embed "words/others.txt"

const all_words: Set<Word> = Set.of(words_in(everyday) + words_in(others))

fn words_in(text: Str) -> List<Word> { text.words().list().map(word => word.bytes.list()) }

// A player may use any built-in word, including plurals and rare ones.
pub fn is_word(word: [Letter]) -> Bool { all_words.has(word) }

// Towns are built from these words alone, so that no town needs a rare one.
pub fn everyday_words() -> List<Word> { words_in(everyday) }

pub fn spelled(word: [Letter]) -> Text { word.utf8_lossy() }
