input[type="search"] { inline-size: min(24rem, 100%); margin-block-start: 0.75rem }

.gallery {
  display: grid;
  grid-template-columns: repeat(auto-fill, minmax(min(12.5rem, 45%), 1fr));
  gap: 1rem;
  padding: 0;
  list-style: none;
}

.vessel-card {
  position: relative;
  margin: 0;
  padding-block-end: 0.9rem;
  overflow: hidden;
  border: 1px solid var(--border);
  border-radius: 0.8rem;
  background: var(--card);
  transition: box-shadow 150ms;
}

.vessel-card:hover, .vessel-card:focus-within { box-shadow: 0 6px 20px #4a2c1426 }
.vessel-card.impossible { border-color: var(--destructive) }
.vessel-card h2 { margin: 0.75rem 0.9rem 0.3rem; font-size: 1.15rem; overflow-wrap: anywhere }
.vessel-card a { color: inherit; text-decoration: none }
.vessel-card a::after { content: ""; position: absolute; inset: 0 }
.vessel-card p { margin: 0.1rem 0.9rem; font-size: 0.85rem; gap: 0 0.7rem }
.vessel-card .rim span { white-space: nowrap }
.vessel-card :global(.badge) { margin: 0.5rem 0.9rem 0 }
