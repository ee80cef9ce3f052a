# cycles
Endless repeating patterns of any value, queried over spans of exact fractional time.
