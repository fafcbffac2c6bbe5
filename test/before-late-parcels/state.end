
2375363715 7358 14 2 5249
