<svg xmlns="http://www.w3.org/2000/svg" viewBox="0 0 32 32">
  <path fill="#ffd45e" d="M4 13h24v18H4z"/>
  <path fill="#cf4a36" d="M0 14 16 1l16 13z"/>
  <path fill="none" stroke="#33261f" stroke-width="3" stroke-linejoin="round" d="M10.5 28V18l5.5 7 5.5-7v10"/>
</svg>
