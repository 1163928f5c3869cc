// The sign on a house's door, which says how its move is going.
import ./nightfall { Outlook }

table sign_text(outlook: Outlook) -> Str? {
  :unplanned    => none
  :only_sending => "room to let"
  :only_taking  => "one must go"
  :same_word    => "same old word"
  :not_a_word   => "unknown word"
  :new_word     => "✓ new word"
}

pub view Sign(outlook: Outlook) {
  text = sign_text(outlook) else return
  width = F64(text.char_count()) * 8.0 + 22.0

  <g class="sign {outlook.name}" transform="translate(0 127)">
    <rect x={-width / 2.0} y="-11" width={width} height="21" rx="10.5"/>
    <text y="4.5">{text}</text>
  </g>
}
