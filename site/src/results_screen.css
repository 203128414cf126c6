.caption { margin: 0 }
.caption + p { margin-top: 0 }
