.key-hints {
  display: flex;
  flex-wrap: wrap;
  justify-content: center;
  gap: 4px 18px;
  margin-top: 8px;
  font-size: 0.8rem;
}

span { display: flex; align-items: center; gap: 5px; }

@media (hover: none), (max-width: 680px) {
  .key-hints { display: none; }
}
