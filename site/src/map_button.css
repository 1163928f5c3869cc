.map-button { outline: none; opacity: 1; cursor: default }
.map-button[tabindex="0"] { cursor: pointer }
