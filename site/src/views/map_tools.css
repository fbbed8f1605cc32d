.map-tools { display: flex; flex-wrap: wrap; align-items: center; gap: 0.1rem; padding: 0.3rem 0.5rem }
.map-tools small { margin-inline-start: 0.75rem }
.map-tools .end { display: flex; margin-inline-start: auto }

@media (max-width: 40rem) {
  .map-tools button { gap: 0.15rem; padding-inline: 0.3rem }
}
