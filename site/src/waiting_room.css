.invite { padding: 0.9rem 1rem; border: 1px dashed var(--input); border-radius: 0.75rem }
.invite strong { display: block; font: 700 1.4rem var(--font-digits); letter-spacing: 0.08em; user-select: all }
