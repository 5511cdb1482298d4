// Folds a stream of symbols into nested, counted phrases, and expands them back to the input.

pub module
