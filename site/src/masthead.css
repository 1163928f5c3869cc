/* How these are arranged, and how large, is in layouts.css. */
.masthead { padding-inline: var(--gutter); border-bottom: 1px solid var(--rule) }

h1 { line-height: 1.05 }
h1 span { font-style: italic; font-weight: 400; color: var(--primary-text) }

hgroup { text-align: center }
hgroup p { margin: 0; font-size: 0.8rem }

nav { display: flex }
nav button { flex: auto; padding-inline: 0.4rem }
