.about { display: grid; gap: 0.75rem; }
.about > * { margin: 0; }
h2 { font-size: 1.4rem; font-weight: 500; outline: none; }
button { justify-self: end; }
