.welcome { display: grid; grid-template-columns: minmax(0, 40rem) 22rem; justify-content: space-between; gap: 1.5rem 3rem; padding-top: 4vh }
.entry { grid-area: 1 / 2 / 3; align-self: center }
h1 { font-size: clamp(2rem, 5vw, 3.25rem); line-height: 1.05 }

@media (max-width: 56rem) {
  .welcome { grid-template-columns: minmax(0, 1fr); padding-top: 0 }
  .entry { grid-area: auto }
}
