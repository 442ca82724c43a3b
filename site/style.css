@import "stet/look";

/* Tungsten amber, on the warm grays of a house with its lights down. */
@palette { color: #f5a524; gray: warm }

:root { --radius: 0.6rem }

/* Signing in */
.sign-in { width: 100%; max-width: 24rem; margin-inline: auto }
.signed-out { visibility: hidden }
.sign-in-again { width: 26rem; border: 0; background: none; box-shadow: none }
.sign-in-again[open] { display: grid; gap: 1rem }
.sign-in-again > .row { order: -1 }
.sign-in-again::backdrop { background: var(--background) }
fieldset[name=code] { display: contents }

/* The frame */
.whoami { flex-wrap: nowrap }
.whoami > a { display: flex; align-items: center; gap: 0.5rem; min-width: 0; color: inherit; text-decoration: none }
.whoami .wide-only { overflow: hidden; text-overflow: ellipsis; white-space: nowrap }
h1, hgroup { overflow-wrap: anywhere }
.dead-end { padding-top: 20vh; text-align: center }
.dead-end > * { align-self: center; justify-self: center; margin-inline: auto }
.dead-end > svg { width: 3rem; height: 3rem; color: var(--muted-foreground) }

.flow > .alert { max-width: none; margin-bottom: 1.25rem }
.flow > .note { margin-bottom: 1.5rem }

/* Someone who has a firm and coordinates too has more links than a phone has room for. Half of one shows, as a hint to scroll. */
@media (width < 48rem) {
  .shell > header > nav { justify-content: start; overflow-x: auto }
  .shell > header > nav:has(> :nth-child(8)) > a { min-width: 15vw }
}

/* Forms and tables */
[role=combobox] { width: 100% }
td:has(> .two-lines, > .firm-card, > .progress) { padding-block: 0.55rem }
.short-form { max-width: 28rem }
.long-form { max-width: 44rem }
.pair { display: grid; grid-template-columns: repeat(2, minmax(0, 1fr)); gap: 1rem; align-items: start }
.pair.with-count { grid-template-columns: minmax(0, 1fr) 6.5rem }
.hint { display: flex; align-items: center; gap: 0.5rem; font-size: 0.92em }
.hint > svg { flex: none }
.note { padding-inline-start: 0.75rem; border-inline-start: 3px solid var(--border); white-space: pre-line; overflow-wrap: anywhere }
.actions { --gap: 0.25rem; flex-wrap: nowrap; justify-content: end }
.type-name { font-weight: 500 }
.two-lines { display: grid; gap: 0.1rem }
.two-lines > small { color: var(--muted-foreground) }

/* A dialog that's drawn in a table's cell would otherwise be set as the cell is. */
dialog.step { white-space: normal; text-align: start; overflow-wrap: anywhere }

/* Cards */
.tiles { display: grid; grid-template-columns: repeat(auto-fill, minmax(min(100%, 17rem), 1fr)); gap: 0.75rem; padding: 0; list-style: none }
.tiles > li { margin: 0 }
.firm-card { display: flex; align-items: center; gap: 0.75rem; min-width: 0; overflow-wrap: anywhere }
