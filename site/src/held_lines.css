.title { display: flex; justify-content: space-between; gap: 1rem; overflow-wrap: anywhere }
.title p { display: grid; align-content: start; text-align: end; white-space: nowrap }
.title h3, .title strong { font-size: 1.125rem }
.title > div { display: grid }
.title h3 { margin: 0 }

.my-line { max-width: none; gap: 0.9rem }
.my-line footer { margin: 0; padding: 0; border: 0 }
