# sequitur
Folds a stream of symbols into nested, counted phrases, and expands them back to the input. SPEC.md says what it has to do.
