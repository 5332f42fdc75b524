.help { width: 36rem }
h2 { font-size: 1.5rem; outline: none }
h3 { font-size: 1.15rem }
h3 + * { margin-top: 0.3rem }
