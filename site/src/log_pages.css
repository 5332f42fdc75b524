.logbook { width: 56rem }
header { display: flex; gap: 0.5rem; align-items: center; justify-content: space-between }
h2 { margin: 0; font-size: 1.5rem; outline: none }
h3 { font-size: 1.15rem }
h3 + * { margin-top: 0.3rem }
