# tidymatrix

Draws small whole-number matrices and systems of equations, along with their exact answers. SPEC.md says what's being built.
