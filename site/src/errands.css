ul { display: grid; grid-template-columns: repeat(auto-fill, minmax(min(20rem, 100%), 1fr)); gap: 0.75rem; padding: 0; list-style: none }
li { display: grid; margin: 0 }
a {
  display: grid;
  grid-template-columns: auto minmax(0, 1fr);
  gap: 0.1rem 0.6rem;
  align-items: center;
  padding: 0.7rem 1rem;
  border: 1px solid var(--ring);
  border-radius: calc(var(--radius) * 1.5);
  text-decoration: none;
}
a:hover { background: var(--selected) }
strong { overflow-wrap: anywhere }
small { grid-column: 2 }
