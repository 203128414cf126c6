.title { display: flex; justify-content: space-between; gap: 1rem; overflow-wrap: anywhere }
.title p { display: grid; align-content: start; text-align: end; white-space: nowrap }
.title h3, .title strong { font-size: 1.125rem }
