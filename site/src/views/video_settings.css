.fields > small { align-self: end }
.fields > button { align-self: end; justify-self: stretch }
