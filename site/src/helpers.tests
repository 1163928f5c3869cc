import ./plan { Plan, Van }

pub fn van(from: Size, leaver: Size, to: Size, gap: Size) -> Van { Van { from, leaver, to, gap } }

// The words are separated by spaces.
pub fn plan_of(words: Str, vans: [Van]) -> Plan {
  Plan(words.words().list().map(word => word.bytes.list())).with_vans(vans)
}
