.price-bar { position: absolute; inset: 0.6rem auto 0.6rem 0.5rem; border-radius: 2px; background: var(--power) }
