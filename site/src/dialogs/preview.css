.outcome {
  display: flex;
  align-items: center;
  justify-content: center;
  gap: 1rem;
  min-block-size: 9rem;
  padding: 0.5rem 1rem;
  border-radius: 0.8rem;
  background: var(--tray);
}

.outcome :global(svg) { flex: none; inline-size: min(8rem, 30%) }
.outcome p { margin: 0.3rem 0 }
