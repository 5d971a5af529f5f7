.note {
  padding-inline-start: 0.9rem;
  border-inline-start: 3px solid var(--primary);
  white-space: pre-line;
  overflow-wrap: anywhere;
}
