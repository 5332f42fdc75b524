h2 { font-size: 1.5rem }
textarea { font-family: ui-monospace, monospace; word-break: break-all; resize: none }
