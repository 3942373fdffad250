/* The words scroll by themselves, so that a long list doesn't hide the warning or the buttons. */
.offer[open] { display: flex; flex-direction: column; gap: 12px; background: var(--sheet); }
.offer[open] > * { margin: 0; }
.heading { display: grid; grid-template-columns: minmax(0, 1fr); gap: 6px; overflow-wrap: anywhere; }
.heading h2 { margin: 0; font-size: 1.5rem; }

.listing {
  min-height: 4rem;
  padding: 4px 14px;
  border-radius: 12px;
  background: color-mix(in srgb, var(--sunken) 50%, var(--sheet));
  overflow-y: auto;
}

.listing :global(li:first-child) { border-top: 0; }

/* The focus starts here, where the page's red ring would look like an error. */
.listing:focus-visible { outline: 2px solid var(--muted-foreground); outline-offset: -2px; }

.damaged { display: flex; flex-wrap: wrap; align-items: center; gap: 8px 16px; }
.damaged p { flex: 1 1 14rem; }
