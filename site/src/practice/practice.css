.stage { min-height: 664px; }
aside { display: grid; gap: 16px; }

@media (max-width: 1040px) {
  .stage { min-height: 0; }
  aside { grid-template-columns: repeat(auto-fit, minmax(min(300px, 100%), 1fr)); }
}
