.caption { margin: 0 }
.caption + p { margin-top: 0 }

/* The look's columns are all one width, which a large total would overrun. */
.stats { display: flex; flex-wrap: wrap }
.stats > div { flex: 1 1 8rem; min-width: min-content }
.stats dt + dd { font-size: min(1.875rem, 8vw); white-space: nowrap }
