# causal
A Stet package that reads a diagram of causes, decides which variables are independent given
others, and finds which to adjust for when estimating an effect.
