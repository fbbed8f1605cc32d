path, rect, polygon { stroke-linejoin: round; stroke-linecap: round }

.rock { fill: light-dark(#72878c, #5c7076) }
.snow { fill: #f8fbfc }
.brook { fill: none; stroke: #9ad6f2; stroke-width: 3 }

.basin { fill: var(--sheet); fill-opacity: 0.9 }
.level { fill: var(--water) }
.bank { fill: none; stroke: light-dark(#7d6f58, #9a8c73); stroke-width: 3 }
.concrete { fill: light-dark(#b4b2aa, #6f7476); stroke: light-dark(#77766f, #9aa0a2); stroke-width: 1.5 }

.wall { fill: #fbf8f0; stroke: #8b7f6a; stroke-width: 1.5 }
.band { fill: #93302a }
.roof { fill: #d9a521; stroke: #9a7210 }

.turbine circle { fill: #d9d6cd }
.turbine path { fill: none; stroke: #7b776c; stroke-width: 2 }
.turning circle { fill: #2585b5 }
.stopped circle { fill: #b3261e }
.turning path, .stopped path { stroke: #fff }

.nappe { fill: none; stroke: var(--riverbed); stroke-width: 4 }
.nappe.spilling { stroke: var(--spill); stroke-width: 9 }

.sea { fill: var(--water) }
.ripples { fill: none; stroke: #fff; stroke-width: 2.5 }

@media (prefers-reduced-motion: no-preference) {
  .turning path { animation: turn 1.6s linear infinite }
}

@keyframes turn { to { rotate: 360deg } }
