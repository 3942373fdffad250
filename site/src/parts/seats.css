.seat {
  width: 18px;
  height: 18px;
  margin-inline: 3px;
  border: 1.5px dashed var(--tone);
  border-radius: 50%;
  opacity: 0.6;
}

.seated { width: 24px; margin-top: -6px; }
