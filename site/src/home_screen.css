.card { --gap: 0.6rem; position: relative; margin: 0 }
.card:hover { border-color: var(--ring) }
.card > p { flex: 1; overflow-wrap: anywhere }

/* The title's link covers its whole card. */
h3 a { color: inherit; font-size: 1.1rem; text-decoration: none }
h3 a::after { content: ""; position: absolute; inset: 0 }
progress { width: 100% }
