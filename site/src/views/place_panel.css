.place-list { display: flex; flex-wrap: wrap; gap: 0.3rem }
.place-list small { width: 100% }
.place-list button { max-width: 100%; overflow: hidden }
