/* With no field to fill in, it looks like the page's other yes-or-no questions. */
hgroup:has(+ footer) > p { margin-top: 0.5rem }
hgroup + footer { padding-top: 0.25rem; border-top: 0 }
hgroup + footer > button { flex: none }
