.rules { width: 100%; max-width: 40rem; margin-inline: auto; font-size: 1rem; --gap: 0.75rem }
p, dl { margin: 0 }
h2 { margin: 0.75rem 0 0; font-size: 1.25rem }
dl { display: grid; grid-template-columns: auto 1fr; gap: 0.5rem 0.75rem; align-items: baseline }
dd { margin: 0 }
