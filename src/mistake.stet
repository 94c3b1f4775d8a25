// What's wrong with a line of the fields file or of the table of units.
pub data Mistake { line: Int, message: Text }
