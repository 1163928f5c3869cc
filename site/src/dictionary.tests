test "everyday words, plurals and rare words are all accepted" {
  expect is_word(each("ACE", "COAT", "ZESTY", "CATS", "HOMES", "MOVED", "ADDED", "BOMB", "ORYX"))
}

test "every listed word is accepted" {
  for word in "{everyday} {others}".words() { expect is_word(word) }
}

test "of all the strings of three letters, only the listed ones are accepted" {
  alphabet = "ABCDEFGHIJKLMNOPQRSTUVWXYZ".bytes
  accepted = alphabet.sum(a => alphabet.sum(b => alphabet.count(c => is_word([a, b, c]))))
  expect accepted == "{everyday} {others}".words().list().count(word => word.size == 3)
}

test "other text is refused" {
  expect not is_word(each("", "CA", "CTA", "cat", "CAT ", "ACE ACT"))
}

test "each word is listed once, in capitals, and has three to five letters" {
  listed = words_in(everyday) + words_in(others)
  expect listed.size == everyday_words.size + other_words.size
  for word in listed {
    expect 3 <= word.size <= 5 and word.all(letter => letter is 'A'..='Z')
  }
}

test "the words that players have missed are accepted" {
  expect is_word(each("ADS", "FOIST", "DATER", "MILER", "HAVES", "IDS", "DOS", "SKA", "EMO", "MED"))
}
