/* The red band and its gold edge are those under the eaves of a dzong. */
.top-bar {
  display: flex;
  align-items: center;
  gap: 0.25rem;
  padding: 0.45rem 1.25rem;
  border-bottom: 3px solid #d9a521;
  background: #6e2420;
  color: #fff;
}

.top-bar h1 {
  display: flex;
  align-items: center;
  gap: 0.4rem;
  margin: 0 auto 0 0;
  font-size: 1.25rem;
  white-space: nowrap;
}

.top-bar > :global(button) { color: inherit }
.top-bar > :global(button:is(:hover, [aria-expanded="true"])) { background: #ffffff26 }
.top-bar > :global(button:focus-visible) { outline-color: #fff }
.top-bar h1 span { font-weight: 400; opacity: 0.85 }

@media (max-width: 40rem) {
  .top-bar { padding-inline: 0.6rem }
  .top-bar h1 span { display: none }
}

@media print {
  .top-bar { padding-inline: 10px; background: none; color: inherit }
}
