.entry { flex-wrap: nowrap; min-height: 2.5rem }
.entry p { min-width: 0; font-weight: 550; overflow-wrap: anywhere }
