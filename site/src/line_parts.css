.first-checked { display: block }
