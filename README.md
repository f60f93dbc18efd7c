# minimization
A Stet package that assigns the subjects of an experiment to groups. It uses a biased coin that favors whichever group best evens out many traits at once, and records the odds of every decision.
