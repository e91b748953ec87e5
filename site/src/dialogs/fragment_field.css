.fragment-field :global([role="listbox"]) {
  max-block-size: 7.25rem;
  overflow-y: auto;
  padding: 0.25rem;
  border: 1px solid var(--tray-line);
  border-radius: 0.5rem;
}
