.fields { display: grid; grid-template-columns: repeat(auto-fit, minmax(5.2rem, 1fr)); align-items: start; gap: 0.75rem }
.wide-fields { grid-template-columns: repeat(auto-fit, minmax(10.5rem, 1fr)) }

