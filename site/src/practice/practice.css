.practice { display: grid; grid-template-columns: minmax(0, 1fr) 340px; align-items: start; gap: 16px; }
.stage { min-height: 664px; }
aside { display: grid; gap: 16px; }

@media (max-width: 1040px) {
  .practice { grid-template-columns: minmax(0, 1fr); }
  .stage { min-height: 0; }
  aside { grid-template-columns: repeat(auto-fit, minmax(min(300px, 100%), 1fr)); }
}
