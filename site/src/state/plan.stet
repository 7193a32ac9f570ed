// The plan that's on the screen, and the matrix that follows from it.
import ../rules/example
import ../rules/matrix { Row }
import ../rules/products { ProductId }

pub var shown = example.fennel_street()

pub live rows = matrix.rows(@shown)

pub fn row(id: ProductId) -> Row? { @rows.first_where(row => row.id == id) }
