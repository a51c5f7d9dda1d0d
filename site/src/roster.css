.roster { display: grid; gap: 0.6rem }
.roster > * { margin: 0 }
.code { font: 700 1.5rem ui-monospace, monospace; letter-spacing: 0.08em; user-select: all }
li { display: flex; gap: 0.6rem; align-items: center }
.name { flex: 1; overflow-wrap: anywhere }
