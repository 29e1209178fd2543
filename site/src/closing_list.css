.findings { display: grid; justify-items: start; gap: 0.4rem }
.findings p {
  display: flex;
  flex-wrap: wrap;
  gap: 0 0.75rem;
  max-width: none;
  margin: 0;
  white-space: normal;
  overflow-wrap: anywhere;
}

/* On a narrow screen, a row is a card, which has its own spacing. */
@media (min-width: 48rem) {
  .findings { padding-block: 0.4rem }
}
