.first-checked { display: block }
.spot-check { margin: 0.2em 0; font-weight: normal }
