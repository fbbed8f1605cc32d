.flow-bar { display: block; height: 0.55rem; border-radius: 2px; background: var(--water) }
