import ./plan { Plan, Van }

pub fn van(from: Size, leaver: Size, to: Size, gap: Size) -> Van { Van { from, leaver, to, gap } }

// The words are separated by spaces.
pub fn plan_of(words: Str, vans: [Van]) -> Plan {
  Plan(words.words().list().map(word => word.bytes.list())).with_vans(vans)
}

// These are the words that the owner has ruled out. They're written here again so that a word
// that's missing from crude.txt fails a test.
pub const unfit_words: List<Text> = first_unfit_words + later_unfit_words

// The list once had only these, so a test can compare hints before and after it grew.
pub const first_unfit_words: List<Text> = list_of("""
  ASS COCK DAMN DAMNS FART FARTS HUSSY PIMP PIMPS PRICK RANDY SEX SEXY SHAG SHAGS SLAG SLAGS SMUT
  TIT TITS WENCH
  """)

const later_unfit_words: List<Text> = list_of("""
  BONK BUSTY DIKE DIKED DIKES ERECT GROPE HAREM HUMP HUMPS LEWD LUBE LUBES LUST LUSTY NUDER PANTY
  POOF POOFS SPANK THONG
  """)

fn list_of(words: Str) -> List<Text> { words.words().list().map(word => "{word}") }
