.map-button { outline: none }
.map-button[tabindex="0"] { cursor: pointer }
