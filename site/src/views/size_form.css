button { align-self: end; justify-self: stretch }
