import ./helpers { unfit_words }

test "everyday words, plurals and rare words are all accepted" {
  expect is_word(each("ACE", "COAT", "ZESTY", "CATS", "HOMES", "MOVED", "ADDED", "BOMB", "ORYX"))
}

test "every listed word is accepted" {
  for word in "{everyday} {others}".words() { expect is_word(word) }
}

test "of all the strings of three letters, only the listed ones are accepted" {
  alphabet = "ABCDEFGHIJKLMNOPQRSTUVWXYZ".bytes
  accepted = alphabet.sum(a => alphabet.sum(b => alphabet.count(c => is_word([a, b, c]))))
  expect accepted == "{everyday} {others}".words().list().count(word => word.size == 3)
}

test "other text is refused" {
  expect not is_word(each("", "CA", "CTA", "cat", "CAT ", "ACE ACT"))
}

test "each word is listed once, in capitals, and has three to five letters" {
  listed = words_in(everyday) + words_in(others)
  expect listed.size == everyday_words.size + other_words.size
  for word in listed {
    expect 3 <= word.size <= 5 and word.all(letter => letter is 'A'..='Z')
  }
}

test "the words that players have missed are accepted" {
  expect is_word(each("ADS", "FOIST", "DATER", "MILER", "HAVES", "IDS", "DOS", "SKA", "EMO", "MED"))
}

const never_take_an_s = """
  AGO ALL APT ARE ATE BAD BIG DID DUG ELF FAR FEW FOR FUN GOT HAD HID HIM HOT LED LIT MAD MEN MET
  NOR NOT OFF RAN RAW SAD SAT THE TOO WON YET YOU ABLE AFAR AJAR ALSO AMID AVID BALD BEEN BLEW
  BOLD BORN BOTH BRED CALF CAME CLAD DATA DEAF DEER DEFT DIRE DIRT DONE DREW ELSE EVER FEET FLED
  FLEW FOND FROM FULL GAVE GLAD GLEE GLUM GONE GREW GRIM HALF HARD HELD HERE HERO HUGE HUNG INTO
  JUST KEPT KNEW LAID LATE LENT LIFE LONE LOST LOUD MADE MEEK MICE MILD MOST NEAT NEXT NICE NONE
  ONCE ONTO PAID POOR PRIM PURE RANG RARE RIPE RODE RUDE SAID SAME SANE SANG SANK SEEN SELF SENT
  SEWN SLID SMUG SNUG SOFT SOLD SOME SOON SOWN SPED SPUN SUNG SUNK SURE SWAM TALL TAUT THAN THAT
  THEM THEN TOLD TOOK TORE TORN UNDO UPON VAIN VAST VETO VILE WEAK WENT WEPT WERE WHEN WIDE WIFE
  WITH WOKE WORE WORN WOVE YOGA ZEAL
  """

// Nothing here can say what all the real words are, but the commonest gap is a missing plural.
test "an everyday word that has room for an S can take one, unless it's known not to" {
  exceptions = words_in(never_take_an_s)
  refused = words_in(everyday).filter(word => {
    is_irregular = ["S", "X", "Z", "Y", "CH", "SH"].any(ending => word.ends_with(ending))
    word.size < 5 and not is_irregular and not exceptions.has(word) and not is_word(word + ['S'])
  })

  expect refused.map(word => spelled(word)) == []
}

test "the words that aren't fit for a classroom are crude, but only as whole words" {
  for word in unfit_words { expect is_crude(word) and spelled_unless_crude(word) is none }

  innocent = each("PASS", "TITLE", "ASSET", "COCKY", "DAM", "TILT")
  expect spelled_unless_crude(innocent) == innocent
}

// A hint names a house by its morning word, which is an everyday one.
test "each crude word is built in, and no town is built from one" {
  for word in crude_words { expect is_word(word) and not everyday_words.has(word) }
}
