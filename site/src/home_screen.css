.cards { display: grid; grid-template-columns: repeat(auto-fill, minmax(min(20rem, 100%), 1fr)); gap: 1rem; padding: 0; list-style: none }
form { flex-wrap: nowrap; width: auto }
input { width: 8rem }
