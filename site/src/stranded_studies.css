.card { --gap: 0.6rem; margin: 0; overflow-wrap: anywhere }
select { width: 100% }
