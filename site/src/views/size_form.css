form { align-items: end }
button { justify-self: stretch }
