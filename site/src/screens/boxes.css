.racks {
  --timber: light-dark(#6f5a48, #55463a);
  --cardboard: light-dark(#d3b387, #7d6545);
  display: grid;
  grid-template-columns: repeat(auto-fill, minmax(min(21rem, 100%), 1fr));
  align-items: start;
  gap: 1.5rem;
}

.rack h2 { margin: 0 0 0.6rem }

.shelf {
  display: flex;
  flex-direction: column-reverse;
  border-inline: 0.4rem solid var(--timber);
  background: var(--tray);
}

.shelf h3 { margin: 0; padding: 0.2rem 0.6rem; background: var(--timber); color: white; font: 600 0.75rem var(--font-sans) }

.shelf ul {
  display: grid;
  grid-template-columns: repeat(auto-fill, minmax(9rem, 1fr));
  align-items: end;
  gap: 1.6rem 0.6rem;
  margin: 0;
  padding: 2.6rem 0.6rem 0;
  list-style: none;
}

.carton { position: relative; margin: 0; padding: 1.1rem 0.6rem; border-radius: 0.15rem 0.15rem 0 0; background: var(--cardboard) }
.ticket { display: flex; align-items: center; padding: 0.3rem 0.2rem 0.3rem 0.5rem; border-radius: 0.2rem; background: var(--background) }
.ticket > div { flex: 1; display: grid; line-height: 1.3; overflow-wrap: anywhere }

.heap { position: absolute; inset: auto 0.4rem 100%; display: flex; align-items: end; justify-content: center }
.heap span { inline-size: 1.1rem; block-size: 0.9rem; clip-path: polygon(0 100%, 15% 25%, 70% 0, 100% 100%) }
.heap span:nth-child(3n) { block-size: 1.3rem; clip-path: polygon(0 100%, 35% 0, 100% 45%, 90% 100%) }
.heap span:nth-child(3n + 2) { block-size: 0.7rem; clip-path: polygon(0 100%, 5% 0, 95% 40%, 100% 100%) }
