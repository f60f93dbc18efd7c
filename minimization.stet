// Assigns the subjects of an experiment to groups by minimization: a biased coin that favors
// whichever group best evens out many traits at once.

pub module
