dialog { width: min(36rem, 100% - 1.5rem); max-width: none }

.fields {
  display: grid;
  grid-template-columns: repeat(auto-fit, minmax(13rem, 1fr));
  align-items: start;
  gap: 0.875rem 1rem;

  & .both { grid-column: 1 / -1 }
}
