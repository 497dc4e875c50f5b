// What the program has to say about a line of the engineer's files.

// What's wrong with a description or a sheet, and on which line if it's on one.
pub data Mistake { line: Size?, message: Text }

// A line that was accepted, but may not mean what the engineer thinks.
pub data Warning { line: Size, message: Text }
