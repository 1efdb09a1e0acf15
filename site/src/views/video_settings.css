.fields > small { align-self: end }
