header { display: grid; justify-items: start; gap: 0.15rem }
button { margin-inline-start: -0.6rem; max-width: 100% }
