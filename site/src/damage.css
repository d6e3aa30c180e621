.damage {
  display: flex;
  align-items: center;
  justify-content: space-between;
  gap: 1rem;
  width: min(690px, 100% - 1.4rem);
  margin: 1rem auto 0;
  border: 1px solid var(--candle);
}

button { flex: none }
