fieldset { display: grid; gap: 0.5rem }

.shares { display: grid; grid-template-columns: repeat(auto-fit, minmax(5.2rem, 1fr)); align-items: start; gap: 0.5rem }
output { padding-top: 2rem; font-size: 0.85rem; white-space: nowrap }
