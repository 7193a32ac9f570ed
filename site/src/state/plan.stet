// The plan that's on the screen, and the matrix that follows from it.
import ../rules/example
import ../rules/matrix

pub var shown = example.fennel_street()

pub live rows = matrix.rows(@shown)
