main {
  display: grid;
  grid-template-columns: repeat(auto-fit, minmax(min(20rem, 100%), 1fr));
  gap: 2.5rem;
  align-content: center;
  align-items: center;
  max-width: 58rem;
  min-height: 90dvh;
  margin-inline: auto;
  padding: 2rem 1.25rem;
}
h1 { display: flex; align-items: center; gap: 0.5rem; color: var(--primary-text); font-size: 2.5rem }
.motto { font-size: 1.25rem }
ol { display: grid; gap: 1rem; padding: 0; list-style: none }
li { display: grid; margin: 0; padding-inline-start: 0.9rem; border-inline-start: 3px solid var(--tone-mark) }
