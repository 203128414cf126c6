.differences { margin-block: 0.25rem; overflow-wrap: anywhere }
button.link { display: block; margin-block: 0.25rem }
