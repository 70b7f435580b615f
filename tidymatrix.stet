// Draws small whole-number matrices and systems of equations, along with their exact answers.

pub module
