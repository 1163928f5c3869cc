// The sign on a house's door, which says how its move is going, and the dream over its roof.
import ./dictionary { Letter, spelled_unless_crude }
import ./nightfall { Outlook }

table sign_text(outlook: Outlook) -> Str? {
  :unplanned    => none
  :only_sending => "room to let"
  :only_taking  => "one must go"
  :same_word    => "same old word"
  :not_a_word   => "unknown word"
  :new_word     => "✓ new word"
}

pub view Sign(outlook: Outlook) {
  text = sign_text(outlook) else return
  width = F64(text.char_count()) * 8.0 + 22.0

  <g class="sign {outlook.name}" transform="translate(0 127)">
    <rect x={-width / 2.0} y="-11" width={width} height="21" rx="10.5"/>
    <text y="4.5">{text}</text>
  </g>
}

pub view Dream(word: [Letter]) {
  text = spelled_unless_crude(word)

  <g
    class="dream"
    role="img"
    aria-label="Dreams of {text else "a secret word"}"
    transform="translate(-76 10)"
  >
    <ellipse rx="44" ry="17"/>
    <circle cx="8" cy="24" r="5"/>
    <circle cx="16" cy="34" r="3"/>
    <text y="6">{text else "?"}</text>
  </g>
}
