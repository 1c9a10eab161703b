.tiles { display: flex; flex-wrap: wrap; gap: 0.5rem }
.story { display: flex; align-items: center; gap: 1rem; min-height: 3rem }
.story p { flex: 1; margin: 0 }

@media (max-width: 40rem) {
  .tiles { gap: 0.25rem }
}
