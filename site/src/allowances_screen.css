.balances { display: grid; grid-template-columns: repeat(auto-fill, minmax(min(20rem, 100%), 1fr)); gap: 1rem }
.balances .card { gap: 0.5rem; overflow-wrap: anywhere }
.balances b { color: var(--foreground); font-size: 1.75rem }
