.side { display: grid; gap: 0.5rem }
h3 { display: flex; justify-content: space-between; margin: 0.4rem 0 0; font-size: 0.95rem }
.stacked { height: 2.2rem; background: var(--secondary) }

ul {
  display: grid;
  grid-template-columns: repeat(auto-fill, minmax(11rem, 1fr));
  gap: 0.2rem 1.5rem;
  margin: 0;
  padding: 0;
  font-size: 0.85rem;
  list-style: none;
}

li { display: flex; justify-content: space-between; gap: 0.5rem; margin: 0 }
b { font-weight: 600; white-space: nowrap }
