.choir { display: grid; grid-template-columns: repeat(6, 1fr); align-items: end; gap: 3px; }
.singer { position: relative; display: grid; justify-items: center; }

.head {
  z-index: 1;
  width: min(64px, 88%);
  transform-origin: 50% 95%;
  transition: scale 0.25s, opacity 0.25s, filter 0.25s;
}

.resting .head { scale: 0.78; opacity: 0.55; filter: saturate(0.6); }
.featured .head { scale: 1.25; }

.step {
  width: 100%;
  border-radius: 8px 8px 3px 3px;
  background: var(--sunken);
  color: var(--muted-foreground);
  font-size: 0.78rem;
  line-height: 1.8;
  text-align: center;
  transition: background-color 0.25s, color 0.25s;
}

.featured .step { background: var(--foreground); color: var(--background); font-weight: 600; }

/* The ripple is the same for every tone, so it shows that there's a sound and nothing more. */
@media (prefers-reduced-motion: no-preference) {
  .humming::before {
    content: "";
    position: absolute;
    top: 0;
    width: min(64px, 88%);
    aspect-ratio: 1;
    border: 3px solid var(--primary-text);
    border-radius: 50%;
    animation: ripple 0.6s ease-out forwards;
  }
}

@keyframes ripple {
  to { scale: 1.9; opacity: 0; }
}
